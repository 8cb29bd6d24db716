// Decides which of a volunteer's checks and sessions carry over to a role, and which have lapsed.
part lapses

import time { Date }
import ./absences { nothing_lapses_while_quiet }
import ./names { Name }
import ./profiles { Charity, Trust, Volunteer }
import ./records {
  Check, CheckKind, Need, Positive, Role, RoleId, Session, Subject, is_oldest_first,
}
import ./timeline { quiet_timeline_is_steady }
import ./turns { coming_turn, falls_within, no_turn }

// One volunteer, considered for one role on one day. `role` is the version that's in force then.
pub data Application {
  volunteer: read Volunteer,
  charity: read Charity,
  role: read Role,
  day: Date,
}

// If several apply, the first is given. So nobody is asked for consent to share what has lapsed.
pub type Verdict =
  | supervisor_not_cleared
  | not_ready
  | not_yet
  | revoked
  | failed
  | overruled
  | expired
  | lapsed_away
  | not_accepted
  | no_consent
  | counts_as_one_with(Name)  // The id of the session that counts for this one's shift.
  | counts

// `need` says how old the check may be, and has to be for its kind.
pub fn Application.judge_check(self, checked: Check, need: Need) -> Verdict {
  // A partner's check counts only if its issuer is accepted, and the volunteer consents, today.
  claim if result is :counts and checked.issuer != @charity.name {
    @charity.trusts(checked.issuer, checked.kind, @day) and @has_consent_for(checked)
  }

  // A check that failed, was revoked or has run out clears nobody.
  claim if result is :counts {
    checked.outcome is :passed
      and checked.on <= @day <= (checked.until else @day)
      and not @is_taken_back(checked)
      and @is_fresh(checked.on, need.valid_months)
  }

  // Nobody can hide behind an old pass, once its issuer or this charity has failed them since.
  claim every failure in @volunteer.checks {
    if failure.outcome is :failed
        and failure.kind == checked.kind
        and checked.on <= failure.on <= @day
        and (failure.issuer == checked.issuer or failure.issuer == @charity.name)
        and not @is_taken_back(failure) {
      result is not :counts
    }
  }

  // Nobody has to repeat a good check, unless they've failed one of that kind.
  claim if checked.outcome is :passed
      and checked.on <= @day <= (checked.until else @day)
      and not @is_taken_back(checked)
      and @is_fresh(checked.on, need.valid_months)
      and (checked.issuer == @charity.name
        or (@charity.trusts(checked.issuer, checked.kind, @day) and @has_consent_for(checked)))
      and not @volunteer.checks.any(
        other => other.kind == checked.kind and other.outcome is :failed
      ) {
    result is :counts
  }

  // These are the only reasons for a check to count or not.
  claim (result is :counts)
    == (checked.outcome is :passed
      and @is_known(checked)
      and @day <= (checked.until else @day)
      and @is_fresh(checked.on, need.valid_months)
      and (checked.issuer == @charity.name or @charity.trusts(checked.issuer, checked.kind, @day))
      and not @volunteer.checks.any(failure => @bars(failure, checked)))

  // The reason that's given is true, and never tells a charity of a failure that it may not see.
  claim match result {
    :not_yet => checked.on > @day
    :revoked => @is_taken_back(checked)
    :failed => checked.outcome is :failed
    :overruled =>
      not @is_known(checked) or @volunteer.checks.any(failure => @bars(failure, checked))
    :expired => @day > (checked.until else @day) or @has_aged(checked.on, need.valid_months)
    :lapsed_away => not @is_fresh(checked.on, none)
    :not_accepted =>
      checked.issuer != @charity.name and not @charity.trusts(checked.issuer, checked.kind, @day)
    :no_consent => checked.issuer != @charity.name and not @has_consent_for(checked)
    :counts => true
    :supervisor_not_cleared | :not_ready | :counts_as_one_with(_) => false
  }

  if checked.on > @day { return :not_yet }
  if @volunteer.is_revoked(checked.id, @day) { return :revoked }
  if checked.outcome is :failed { return :failed }
  if @volunteer.checks.any(other => @overrules(other, checked)) { return :overruled }
  if @day > (checked.until else @day) or @is_too_old(checked.on, need.valid_months) {
    return :expired
  }

  if @was_away_too_long(checked.on) { return :lapsed_away }
  if not @charity.accepts(checked.issuer, checked.kind, @day) { return :not_accepted }
  if not @may_see_check(checked) { return :no_consent }
  :counts
}

pub fn Application.may_see_check(self, checked: Check) -> Bool {
  @volunteer.lets_see(@charity.name, checked.issuer, checked.kind.subject, @day)
}

fn Application.overrules(self, other: Check, pass: Check) -> Bool {
  if not @is_standing_failure(other, pass.kind) { return false }

  // A charity's own refusal can't be got around by passing somewhere else.
  if other.issuer == @charity.name and pass.issuer != @charity.name { return true }

  // A failure that the charity may not see has no effect, or the answer would give it away. One
  // from the pass's own issuer is shared whenever the pass is.
  other.on >= pass.on and (other.issuer == pass.issuer or @may_see_check(other))
}

fn Application.is_standing_failure(self, checked: Check, kind: CheckKind) -> Bool {
  checked.outcome is :failed
    and checked.kind == kind
    and checked.on <= @day
    and not @volunteer.is_revoked(checked.id, @day)
}

// Says whether the issuer has a failure of this kind that stands, however old, and shared or not.
pub fn Application.is_failed_by(self, issuer: Name, kind: CheckKind) -> Bool {
  claim result == any it in @volunteer.checks {
    it.issuer == issuer
      and it.kind == kind
      and it.outcome is :failed
      and it.on <= @day
      and not @is_taken_back(it)
  }

  @volunteer.checks.any(checked => @is_standing_failure(checked, kind) and checked.issuer == issuer)
}

// Says whether a check would count, if the volunteer also consented to share this partner's checks
// of its kind. The answer only holds for a partner that has no failure of that kind.
pub fn Application.would_count(self, checked: Check, need: Need, partner: Name) -> Bool {
  claim every after: Application {
    if @adds_consent(after, partner, checked.kind) and not @is_failed_by(partner, checked.kind) {
      result == (after.judge_check(checked, need) is :counts)
    }
  }

  if checked.issuer == partner { return @judge_check(checked, need) is :counts | :no_consent }
  @may_see_check(checked) and @judge_check(checked, need) is :counts
}

// Says whether a session carries over, given that it was sound where it took place.
pub fn Application.judge_sound_session(self, session: Session) -> Verdict {
  spec place = RoleId { charity: session.charity, role: session.role }

  claim (result is :counts)
    == (session.on < @day
      and @is_fresh(session.on, @role.sessions_valid_months)
      and (place == RoleId { charity: @role.charity, role: @role.name }
        or @role.sessions_from.has(place))
      and (session.charity == @charity.name
        or @volunteer.consents_to(session.charity, @charity.name, :sessions, @day)))

  // The reason that's given is true.
  claim match result {
    :not_yet => session.on >= @day
    :expired => @has_aged(session.on, @role.sessions_valid_months)
    :lapsed_away => not @is_fresh(session.on, none)
    :not_accepted => place != RoleId { charity: @role.charity, role: @role.name }
      and not @role.sessions_from.has(place)
    :no_consent => session.charity != @charity.name
      and not @volunteer.consents_to(session.charity, @charity.name, :sessions, @day)
    :counts => true
    :supervisor_not_cleared | :not_ready | :revoked | :failed | :overruled => false
    :counts_as_one_with(_) => false
  }

  // An absence that makes one session lapse does the same to all those before it.
  claim if result is :lapsed_away { @has_lapsed_through(session.on) }

  if session.on >= @day { return :not_yet }
  if @is_too_old(session.on, @role.sessions_valid_months) { return :expired }
  if @was_away_too_long(session.on) { return :lapsed_away }
  if not @role.accepts_session(session) { return :not_accepted }
  if not @may_see_session(session) { return :no_consent }
  :counts
}

pub fn Application.may_see_session(self, session: Session) -> Bool {
  @volunteer.lets_see(@charity.name, session.charity, :sessions, @day)
}

pub fn Application.is_appointed(self) -> Bool {
  // It's to this very role at this charity, it's in force, and no long absence has followed it.
  claim result
    == (@volunteer.appointments.get(RoleId { charity: @charity.name, role: @role.name })
        is some(timeline)
      and timeline.is_in_force(@day)
      and any latest in timeline.decisions {
        timeline.was_last_decided(latest.on, @day) and @is_fresh(latest.on, none)
      })

  id = RoleId { charity: @charity.name, role: @role.name }
  appointment = @volunteer.appointments.get(id) else return false
  appointment.granted_on(@day) is some(date) and not @was_away_too_long(date)
}

fn Application.is_too_old(self, since: Date, valid_months: Positive?) -> Bool {
  claim result == @has_aged(since, valid_months)

  months = valid_months else return false
  lapses_on = since.plus_months(months) else return false  // It outlasts the calendar.
  @day >= lapses_on
}

fn Application.was_away_too_long(self, since: Date) -> Bool {
  claim result == not @is_fresh(since, none)

  @role.max_days_away is some(limit) and @volunteer.absences.longest(since, @day) > limit
}

// The terms that the claims use.

spec fn Application.has_consent_for(self, checked: Check) -> Bool {
  @volunteer.consents_to_check(checked, @charity.name, @day)
}

spec fn Application.is_taken_back(self, checked: Check) -> Bool {
  @volunteer.revoked_from.get(checked.id) is some(date) and date <= @day
}

// The result is in, it hasn't been taken back, and this charity may see it.
spec fn Application.is_known(self, checked: Check) -> Bool {
  checked.on <= @day and not @is_taken_back(checked) and @is_shared(checked)
}

// A failure that the charity knows of bars passes up to its day. Its own bars all of its partners'.
spec fn Application.bars(self, failure: Check, pass: Check) -> Bool {
  failure.outcome is :failed
    and failure.kind == pass.kind
    and @is_known(failure)
    and (pass.on <= failure.on
      or (failure.issuer == @charity.name and pass.issuer != @charity.name))
}

spec fn Application.has_aged(self, since: Date, valid_months: Positive?) -> Bool {
  valid_months is some(months) and since.plus_months(months) is some(end) and end <= @day
}

spec fn Application.is_fresh(self, since: Date, valid_months: Positive?) -> Bool {
  was_away = @role.max_days_away is some(limit) and @volunteer.absences.longest(since, @day) > limit
  not @has_aged(since, valid_months) and not was_away
}

pub spec fn Application.has_lapsed_through(self, date: Date) -> Bool {
  every since: Date {
    if since <= date { not @is_fresh(since, none) }
  }
}

// The charity may see this check on this day.
pub spec fn Application.is_shared(self, checked: Check) -> Bool {
  checked.issuer == @charity.name or @has_consent_for(checked)
}

// In `after`, the volunteer also consents to share this partner's checks of this kind with the
// charity. All else that bears on those checks is the same.
pub spec fn Application.adds_consent(
  self,
  after: Application,
  partner: Name,
  kind: CheckKind,
) -> Bool {
  opaque
  has_consents = every issuer: Name {
    after.volunteer.consents_to(issuer, @charity.name, kind.subject, @day)
      == (issuer == partner or @volunteer.consents_to(issuer, @charity.name, kind.subject, @day))
  }

  has_consents
    and identical(after.charity, @charity)
    and identical(after.role, @role)
    and after.day == @day
    and after.volunteer.checks == @volunteer.checks
    and identical(after.volunteer.revoked_from, @volunteer.revoked_from)
    and identical(after.volunteer.absences, @volunteer.absences)
}

// The two differ only in checks that the charity may not see, and in those checks' revocations.
spec fn look_alike(one: Application, other: Application) -> Bool {
  identical(one.charity, other.charity)
    and identical(one.role, other.role)
    and one.day == other.day
    and identical(one.volunteer.consents, other.volunteer.consents)
    and identical(one.volunteer.absences, other.volunteer.absences)
    and one.has_shared_checks_of(other)
    and other.has_shared_checks_of(one)
}

spec fn Application.has_shared_checks_of(self, other: Application) -> Bool {
  every checked in other.volunteer.checks {
    if other.is_shared(checked) {
      @volunteer.checks.has(checked) and @is_taken_back(checked) == other.is_taken_back(checked)
    }
  }
}

// A check that a charity may not see has no bearing on the verdict on one that it may.
pub proof fn hidden_checks_are_ignored(
  one: Application,
  other: Application,
  checked: Check,
  need: Need,
) {
  require look_alike(one, other), one.volunteer.checks.has(checked), one.is_shared(checked)

  claim one.judge_check(checked, need) == other.judge_check(checked, need)
}
