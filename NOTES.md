# Notes

## Rules that must always hold
1. No charity sees or relies on another's check of me, or my sessions there, without my current
   consent. Looking ahead tells it nothing more about those than `share` tells it today.
2. We rely only on checks that we issued, or whose issuer we accept. What a partner merely borrowed
   never counts as that partner's.
3. A session counts only if someone else supervised it, who was cleared for that role that day.
4. A check that failed, was revoked or has lapsed clears nobody.
5. Nobody works at a stage before they have all that it and the earlier stages need.
6. I'm never asked to repeat a check that still counts, and I'm told every step that I'm missing.
7. Entering a session again under another id never moves anyone up a stage.
8. A referee counts once, whatever the capitals or invisible characters, and a blank never counts.
9. No charity's answer says who supervised a session at another charity.
10. A roster names nobody who has no check, session or appointment at that charity, and no current
    consent to it.
11. A copy is marked exactly if it lacked consent on its day, in whatever order the records were
    entered.
12. Nothing lapses unannounced. If no check or session is dated after today, my outlook gives, for
    each of its roles and days, the stage and steps that `status` gives on that day.
13. With the consent that a shortcut names in force, and nothing else changed, its step is smaller
    by just the number given, and I'm missing no more on that day in any role.

## Other rules
[SPEC.md](SPEC.md) and [README.md](README.md) give the rest.

**Records**
- A record takes effect on its own date, whenever it was entered. So a late revocation also undoes
  the sessions that its holder supervised from that date on.
- Of the decisions about one consent, acceptance or appointment, the latest stands. If several share
  a day, the strictest does. So a consent that's withdrawn can be given again from the next day, and
  one that hasn't begun is canceled by withdrawing it on its first day.
- A check of 15 January that's valid for 12 months lapses on the next 15 January. If that month is
  too short, it lapses on the month's last day.
- The error for an unknown role in `sessions_from` gives the first such line, the charity and the
  role. Any other bad line is reported first.
- Where a check or a session has several reasons not to count, just one is given. So one that has
  lapsed says so, even if it also lacks acceptance or consent.

**Names and sources**
- A name is refused if it's empty, isn't one line, has a space at either end, or has a tab, a
  direction mark or a character that can't be printed. Its error is always true of it.
- A source in a file is read as if its direction marks weren't there. They are U+061C, U+200E,
  U+200F, U+202A to U+202E, and U+2066 to U+2069.
- Sources are told apart only by name, so two people of one name are one. `i`, `I`, `ı` and `İ` are
  one letter, whether `İ` is typed as one character or two. All kinds of space are alike. U+2800 is
  one of them, though it's printed as typed, and may begin or end a name. The invisible characters
  are those that Unicode calls default ignorable.
- A source is compared with its volunteer's name in the same way, and is blank if it has only spaces
  and invisible characters. That goes for a check of any kind or outcome.

**Checks**
- Consent covers all of an issuer's results of one kind, so nobody can share an issuer's old pass
  and hide its later failure.
- At each charity that may see a failed check, even one that doesn't accept the issuer, it cancels
  every pass of that kind from the same day or before. Once a charity has failed someone itself,
  only its own later passes of that kind count there. A failure stands until it's revoked, even if
  it has an `until`.
- Revoking a pass leaves earlier passes standing. Bad news should be recorded as a failed check.
- Each of a role's needs is a total of different sources, and one check can meet several needs. One
  reference to observe and two to work independently make two in all, and the missing steps don't
  add up either. A role repeats a need if two have the same kind, stage and age limit.
- Consent is never a missing step. Where a partner's check lacks only consent, the step asks for a
  check, and the check's line in the volunteer's own answer says that consent is needed.
- A copy stays on file after consent is withdrawn, and can still be traced. Each link of a trail is
  marked by its own borrower's consent to see the issuer's checks, and the issuer needs none.

**Shortcuts**
- Only a step for checks has shortcuts. It stands for each need of its kind and stage that's short
  by its number. A shortcut's number is from 1 to the step's, and partners come by name, in
  character-code order.
- A partner has no shortcut for a kind of check on a day when it has a failed check of that kind for
  that volunteer, dated that day or earlier and not revoked by then. The failure's age and `until`
  don't matter, nor whether it would overrule anything.
- A shortcut is given even on the day of a withdrawal, when it can't be followed until the next.
- Under `from DATE:`, the shortcuts are that date's. A day on which only they would differ is no
  change. A roster has them only for a partner's checks that the charity may see today, on a later
  day when that consent has stopped.

**Sessions**
- A supervisor is cleared if they may work independently in that role, at that charity, on that day.
  Sessions spent observing need such a supervisor too, and the volunteer has to be cleared for the
  session's own stage on that day.
- An appointment stands in for a role's sessions, never for its checks, and doesn't carry over to
  another role.
- Sessions that count as one do so wherever they carry over, and for a supervisor's own clearance.
  Of those that would count, the first in the file `counts`, and each later one `counts as one with`
  it. One that doesn't count keeps its reason, and takes nothing from the others.
- A session may rest on a record that a charity can't see today. Whether both people were cleared is
  judged where it took place, with the consents of its own day, so a later withdrawal doesn't undo
  it. But if a revocation or a failure is entered late and dated before the session, a charity that
  may see the session sees it stop counting, though it isn't shown the check. Rules 1 and 3 pull
  against each other there, and rule 3 wins.
- A charity isn't shown a partner's session at which someone wasn't cleared, even with consent,
  since that would give away something about the checks of the people in it.

**Time away**
- Periods away aren't private, and apply at every charity. Someone who is away may do nothing, and
  can't supervise.
- Periods away that touch or overlap are one absence. Only the days after a check, a session or an
  appointment count toward its lapse.
- A return can't lengthen a period. For someone who comes back later than their `until`, the extra
  days have to be recorded as another period first.

**Looking ahead**
- The days that are looked at stop at the calendar's end.
- An outlook follows every consent from day to day. A roster does so only for the checks and
  sessions that the charity may see today.
- An entry gives today's stage and missing steps, and then each later day whose steps differ from
  the day before's in more than order, with its stage, all of its steps and the causes.
- If a version of the role begins that day, that's the only cause. Otherwise the causes are the
  appointment, if it held the day before and now doesn't, and then each check or session line that
  said `counts` the day before and now doesn't, as in `status`. There may be none.
- A role lists everyone who has had a session in it by today, counting or not, or has an appointment
  to it of any date, even an ended one. Supervising a session isn't having one. It also lists anyone
  who may at least observe on some day that's looked at, and either has a check so far that this
  charity issued, of any kind or outcome, or consents today to share something with it.
- A roster's roles come in `share`'s order, and an outlook's in `status`'s. In a role, people come
  by today's stage, highest first, then by name, in character-code order. Then comes each unbroken
  run of days on which none of them may work independently.
