// Follows references, background checks and supervised sessions across partner charities. Fill a
// `Register`, make a `Review` of it, and ask `for_volunteer` or `for_charity`.
pub module

import time { Date }
import ./src/application
import ./src/causes
import ./src/entries
import ./src/json_lines
import ./src/names
import ./src/records
import ./src/register
import ./src/review
import ./src/roster as rosters
import ./src/shortcuts
import ./src/stages
import ./src/standing

// Reads text that has one JSON record on each line.
pub fn read_register(text: Str) -> Register fails BadLine { json_lines.read_register(text) }

// Returns the volunteer's standing in every role at every charity. It has all of their records,
// shared or not, so it's for their eyes alone.
pub fn for_volunteer(reviewed: Review, volunteer: Name, today: Date) -> List<Standing>
    fails Problem {
  claim same as standing.for_volunteer

  standing.for_volunteer(reviewed, volunteer, today)
}

// Returns what a charity may be told about the volunteer, for each of its roles. Consent is judged
// on `today`, so never let the charity choose that date.
pub fn for_charity(reviewed: Review, charity: Name, volunteer: Name, today: Date) -> List<Standing>
    fails Problem {
  claim same as standing.for_charity

  standing.for_charity(reviewed, charity, volunteer, today)
}

// Returns who may work in each of the charity's roles, today and for `days` more. Consent is judged
// on `today`, so never let the charity choose that date.
pub fn roster(reviewed: Review, charity: Name, today: Date, days: Days) -> Roster fails Problem {
  claim same as rosters.roster

  rosters.roster(reviewed, charity, today, days)
}

// Returns the volunteer's entry in each role whose roster lists them. It uses consents that haven't
// begun, so it's for their eyes alone.
pub fn outlook(reviewed: Review, volunteer: Name, today: Date, days: Days) -> Outlook
    fails Problem {
  claim same as rosters.outlook

  rosters.outlook(reviewed, volunteer, today, days)
}

pub type Register = register.Register
pub type Review = review.Review

// Why a record or a question is refused.
pub type BadLine = json_lines.BadLine
pub type Problem = register.Problem

// The answers.
pub type Standing = standing.Standing
pub type CheckFinding = standing.CheckFinding
pub type SessionFinding = standing.SessionFinding
pub type ShownSession = standing.ShownSession
pub type Verdict = application.Verdict
pub type Step = stages.Step
pub type Task = stages.Task
pub type Shortcut = shortcuts.Shortcut
pub type Trail = register.Trail
pub type Link = register.Link

// The answers about the coming days.
pub type Roster = rosters.Roster
pub type RoleRoster = rosters.RoleRoster
pub type Outlook = rosters.Outlook
pub type Entry = entries.Entry
pub type Change = entries.Change
pub type Cause = causes.Cause
pub type Span = entries.Span
pub type Days = entries.Days

// The records, and their parts.
pub type Acceptance = records.Acceptance
pub type AcceptanceEnded = records.AcceptanceEnded
pub type Appointment = records.Appointment
pub type AppointmentEnded = records.AppointmentEnded
pub type Away = records.Away
pub type Borrowing = records.Borrowing
pub type Check = records.Check
pub type CheckKind = records.CheckKind
pub type Consent = records.Consent
pub type ConsentWithdrawn = records.ConsentWithdrawn
pub type Count = records.Count
pub type Member = records.Member
pub type Name = names.Name
pub type Need = records.Need
pub type Outcome = records.Outcome
pub type Positive = records.Positive
pub type Record = records.Record
pub type Returned = records.Returned
pub type Revocation = records.Revocation
pub type Role = records.Role
pub type RoleId = records.RoleId
pub type Session = records.Session
pub type SessionKind = records.SessionKind
pub type Stage = records.Stage
pub type Subject = records.Subject
