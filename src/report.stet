// Puts the library's answers into words, for the command.
import time { Date }
import ./application { Verdict }
import ./causes { Cause }
import ./entries { Entry, Span }
import ./names { Name }
import ./records { Borrowing, Check, CheckKind, Need, SessionKind, Stage, other_needs }
import ./register { Trail }
import ./roster { Outlook, Roster }
import ./shortcuts { Shortcut }
import ./stages { Step, Task }
import ./standing { CheckFinding, SessionFinding, ShownSession, Standing }

table check_noun(kind: CheckKind) -> Str {
  :reference  => "reference"
  :background => "background check"
}

pub fn trail_text(trail: Trail) -> Text {
  var text = ""
  for link in reverse trail.copies {
    Borrowing { id, copy_of, charity, on } = link.borrowing
    mark = if link.lacked_consent { ", without consent that day" } else { "" }
    text.add("{id}: a copy of {copy_of}, borrowed by {charity} on {on}{mark}\n")
  }

  issued = trail.original
  text.add("{issued.id}: {issued.volunteer}'s {check_noun(issued.kind)}, ")
  text.add("issued by {issued.issuer} on {issued.on}\n")
  text
}

table permission(stage: Stage?) -> Str {
  none               => "may not take part"
  some(:observing)   => "may observe"
  some(:supervised)  => "may work under supervision"
  some(:independent) => "may work independently"
}

table goal(stage: Stage) -> Str {
  :observing   => "to observe"
  :supervised  => "to work under supervision"
  :independent => "to work independently"
}

table session_noun(kind: SessionKind) -> Str {
  :observation => "observation"
  :supervised  => "supervised session"
}

table explanation(verdict: Verdict) -> Text {
  :supervisor_not_cleared => "the supervisor wasn't cleared that day"
  :not_ready              => "the volunteer wasn't cleared for it that day"
  :not_yet                => "too recent to count today"
  :revoked                => "revoked"
  :failed                 => "failed"
  :overruled              => "overruled by a failed check"
  :expired                => "lapsed with age"
  :lapsed_away            => "lapsed after time away"
  :not_accepted           => "not accepted from there"
  :no_consent             => "needs the volunteer's consent"
  :counts_as_one_with(id) => "counts as one with {id}"
  :counts                 => "counts"
}

pub fn standings_text(volunteer: Name, today: Date, standings: [Standing]) -> Text {
  var text = "{volunteer} on {today}\n"
  if standings.is_empty() { text.add("\nThere are no roles yet.\n") }
  for standing in standings {
    text.add("\n{standing.role.role} at {standing.role.charity}: {permission(standing.stage)}\n")
    text.add(steps_text(standing.missing, standing.shortcuts, "  "))
    needs = needs_in(standing.checks)
    for found in standing.checks {
      text.add("  {check_text(found, other_needs(found.need, needs))}\n")
    }

    for found in standing.sessions.sorted_by(found => found.session.on) {
      if found.verdict is not :not_accepted { text.add("  {session_text(found)}\n") }
    }

    // These would be repeated under every unrelated role, so they're only counted.
    elsewhere = standing.sessions.count(found => found.verdict is :not_accepted)
    if elsewhere > 0 {
      text.add("  not accepted from other roles: {elsewhere.with_noun("session", "sessions")}\n")
    }
  }

  text
}

pub fn roster_text(roster: Roster) -> Text {
  var text = heading(roster.charity, roster.window)
  if roster.roles.is_empty() { text.add("\nThere are no roles yet.\n") }
  for listed in roster.roles {
    text.add("\n{listed.role.role} at {listed.role.charity}\n")
    for entry in listed.entries { text.add(entry_text(entry.volunteer, entry, "  ")) }
    for run in listed.no_supervisor { text.add("  no supervisor from {run.first} to {run.last}\n") }
  }

  text
}

pub fn outlook_text(outlook: Outlook) -> Text {
  var text = heading(outlook.volunteer, outlook.window)
  if outlook.entries.is_empty() { text.add("\nNot on any roster.\n") }
  for entry in outlook.entries {
    text.add("\n{entry_text("{entry.role.role} at {entry.role.charity}", entry, "")}")
  }

  text
}

fn heading(name: Name, window: Span) -> Text {
  "{name} on {window.first}, looking ahead to {window.last}\n"
}

fn entry_text(label: Str, entry: Entry, indent: Str) -> Text {
  var text = "{indent}{label}: {permission(entry.stage)}\n"
  text.add(steps_text(entry.missing, entry.shortcuts, "{indent}  "))
  for change in entry.changes {
    text.add("{indent}  from {change.on}: {permission(change.stage)}\n")
    text.add(steps_text(change.missing, change.shortcuts, "{indent}    "))
    for cause in change.causes { text.add("{indent}    {cause_text(cause)}\n") }
  }

  text
}

fn cause_text(cause: Cause) -> Text {
  match cause {
    :role_changes => "the role changes"
    :appointment_stops => "the appointment no longer holds"
    :check_stops(found, others) => check_text(found, others)
    :session_stops(found) => session_text(found)
  }
}

fn steps_text(missing: [Step], shortcuts: [Shortcut], indent: Str) -> Text {
  var text = ""
  for step in missing.sorted_by(step => Int(step.needed_for)) {
    text.add("{indent}missing {goal(step.needed_for)}: {task_text(step.task)}\n")
    for shortcut in shortcuts {
      if shortcut.step == step { text.add("{indent}  {shortcut_text(shortcut)}\n") }
    }
  }

  text
}

fn task_text(task: Task) -> Text {
  match task {
    :come_back => "a return from time away"
    :get_checks(kind, more) => more.with_noun(check_noun(kind), "{check_noun(kind)}s")
    :attend_sessions(kind, more) => more.with_noun(session_noun(kind), "{session_noun(kind)}s")
  }
}

fn shortcut_text(shortcut: Shortcut) -> Text {
  Shortcut { partner, kind, supplies, .. } = shortcut
  "consent to share {partner}'s {check_noun(kind)}s would supply {supplies}"
}

// A check is judged for every need of its kind, so none that bears on these findings is left out.
fn needs_in(findings: [CheckFinding]) -> List<Need> {
  var needs = List<Need>()
  for found in findings { needs.push_unique(found.need) }
  needs
}

fn check_text(found: CheckFinding, others: [Need]) -> Text {
  Check { id, kind, issuer, source, on, .. } = found.checked

  purpose = purpose_text(found.need, others)
  "{check_noun(kind)} {id} from {issuer} ({source}), {on}{purpose}: {explanation(found.verdict)}"
}

// A role may need one kind of check more than once, at different stages or with different age
// limits. This says which need the verdict is for.
fn purpose_text(need: Need, others: [Need]) -> Text {
  if others.is_empty() { return "" }
  purpose = ", {goal(need.needed_for)}"
  if others.all(other => other.needed_for != need.needed_for) { return purpose }
  months = need.valid_months else return "{purpose} (of any age)"
  "{purpose} (within {months.with_noun("month", "months")})"
}

fn session_text(found: SessionFinding) -> Text {
  ShownSession { id, kind, role, charity, on, .. } = found.session
  "{session_noun(kind)} {id} as {role} at {charity}, {on}: {explanation(found.verdict)}"
}
