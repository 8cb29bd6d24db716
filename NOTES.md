# Notes

## Rules that must always hold
1. No charity sees or relies on another's check of me, or my sessions there, without my current
   consent.
2. We rely only on checks that we issued, or whose issuer we accept. What a partner merely borrowed
   never counts as that partner's.
3. A session counts only if someone else supervised it, who was cleared for that role that day.
4. A check that failed, was revoked or has lapsed clears nobody.
5. Nobody works at a stage before they have all that it and the earlier stages need.
6. I'm never asked to repeat a check that still counts, and I'm told every step that I'm missing.
7. Entering a session again under another id never moves anyone up a stage.
8. No charity's answer says who supervised a session at another charity.
9. A copy is marked exactly if it lacked consent on its day, in whatever order the records were
   entered.
10. Nothing lapses unannounced. If no check or session is dated after today, my outlook gives, for
    each of its roles and days, the stage and steps that `status` gives on that day.
11. A roster names nobody who has no check, session or appointment at that charity, and no current
    consent to it.
12. Looking ahead tells a charity nothing about a partner's check or session that it may not see
    today, beyond what `share` tells it today.
13. With the consent that a shortcut names in force, and nothing else changed, its step is smaller
    by just the number given.
14. Following a shortcut never leaves me missing more on that day, in any role.
15. A referee counts once, whatever the capitals or invisible characters, and a blank never counts.

## Other rules
**Records**
- A record takes effect on its own date, whenever it was entered. So a late revocation also undoes
  the sessions that its holder supervised from that date on.
- Of the decisions about one consent, acceptance or appointment, the latest stands. If several share
  a day, the strictest does, so a consent that's withdrawn can be given again from the next day.
- An `until` day is included. A check of 15 January that's valid for 12 months lapses on the next
  15 January. If that month is too short, it lapses on the month's last day.
- A withdrawal, a return or another ending is refused if nothing on record that matches it had begun
  by its date. To cancel a consent that hasn't begun, withdraw it on its first day.
- A file is refused if a role's `sessions_from` names a role that its charity has on no line,
  earlier or later, whatever its date. The error gives the first such line, the charity and the
  role. Any other bad line is reported first. `Register.add` takes such a record.
- A source in a file is read as if its direction marks weren't there, so they're never printed. They
  are U+061C, U+200E, U+200F, U+202A to U+202E, and U+2066 to U+2069. Any other name that has one is
  refused, and the error says `direction mark`.
- A name is also refused if it's empty, isn't one line, has a space at either end, or has a tab or a
  character that can't be printed. Its error is always true of it.
- The command gives no answer from a file that has a refused record.

**Consent**
- Consent and acceptance are judged on the day that's asked about, not the day of the check.
- Consent covers all of an issuer's results of one kind, so nobody can share an issuer's old pass
  and hide its later failure.
- A volunteer may hide a failed check from other charities by withholding consent. Withdrawing
  consent also undoes a failure that a charity has already seen, so its own older pass counts again.
- A withdrawal doesn't cancel a consent that has a later date. Sharing starts again on that day,
  unless it's withdrawn on that day too.
- Consent is never a missing step. Where a partner's check lacks only consent, the step asks for a
  check, and the check's line in the volunteer's own answer says that consent is needed.

**Shortcuts**
- A shortcut is a line under a step for checks, such as `consent to share pantry's references would
  supply 1`. Steps for sessions, or for a return from time away, have none.
- Its number is how much smaller the step would be if, on that day, the volunteer also consented to
  share that partner's checks of that kind with the role's charity.
- A partner has no shortcut for a kind of check on a day when it has a failed check of that kind for
  that volunteer, dated that day or earlier and not revoked by then. The failure's age and `until`
  don't matter, nor whether it would overrule anything.
- Each other partner is judged alone, and is listed if its number is at least 1. The number is never
  more than the step's. Partners come by name, in character-code order.
- A step stands for each need of its kind and stage that's short by its number. Where there are
  several, the smallest of their numbers is given.
- The consent is taken to be in force. So a shortcut is given even on the day of a withdrawal,
  though that consent can only be given again from the next day.
- Under `from DATE:`, the shortcuts are that date's. They aren't steps, so a day on which only they
  would differ is no change. A failure that's dated after today is left out, so it rules none out.
- `share` has none. A roster has them only for a partner's checks that the charity may see today,
  on a later day when that consent has stopped.

**Checks**
- At each charity that may see a failed check, even one that doesn't accept the issuer, it cancels
  every pass of that kind from the same day or before. Once a charity has failed someone itself,
  only its own later passes of that kind count there. A failure stands until it's revoked, even if
  it has an `until`.
- Revoking a pass leaves earlier passes standing. Bad news should be recorded as a failed check.
- Where a role needs several checks of a kind, they must come from different sources, so one referee
  who wrote to two charities counts once.
- Sources are told apart by name, without regard to case, to the kind or number of spaces between
  words, or to invisible characters. So "Dr. Rao" and "Dr Rao" are two, and two people of one name
  are one. `i`, `I`, `ı` and `İ` are one letter, whether `İ` is typed as one character or two.
- A check is refused if its source is its own volunteer's name, compared as sources are, or has only
  spaces and invisible characters, whatever its kind or outcome.
- The invisible characters are those that Unicode calls default ignorable. In comparing sources, and
  in finding a blank one, U+2800 is a space. It's printed as typed, and may begin or end a name.
- Each of a role's needs is a total, and one check can meet several. One reference to observe and
  two to work independently make two in all, and the missing steps don't add up either. A role that
  repeats a need's kind, stage and age limit is refused.

**Copies**
- A copy stays on file after consent is withdrawn, and can still be traced, but it never counts for
  anything itself.
- A copy is refused if it lacks consent by the records before it. One that was taken stays on file,
  and its trail marks it `without consent that day` if, by the whole file, the borrower had no
  consent on that date to see the issuer's checks of that kind. Each link is judged alone, and the
  issuer needs no consent.

**Sessions**
- A supervisor is cleared if they may work independently in that role, at that charity, on that day.
  Sessions spent observing need such a supervisor too.
- A charity may appoint someone to a role, which is how it gets its first supervisor. That stands in
  for the sessions, never for the checks, and doesn't carry over to another role.
- A session counts only if the volunteer was allowed to observe, or to work supervised, in that role
  on that day. It counts from the day after.
- A volunteer's sessions of one kind, in one role at one charity on one day, count as one, whoever
  supervised them. That holds wherever they carry over, and for a supervisor's own clearance. Of
  those that would count, the first in the file `counts`, and each later one `counts as one with`
  it. One that doesn't count keeps its reason, and takes nothing from the others.
- A session may rest on a record that a charity can't see today. Whether both people were cleared is
  judged where it took place, with the consents of its own day, so a later withdrawal doesn't undo
  it. But if a revocation or a failure is entered late and dated before the session, a charity that
  may see the session sees it stop counting, though it isn't shown the check. Rules 1 and 3 pull
  against each other there, and rule 3 wins.
- A charity isn't shown a partner's session at which someone wasn't cleared, even with consent,
  since that would give away something about the checks of the people in it.
- `for_charity` tells a charity who supervised its own sessions, and never a partner's.
  `for_volunteer` has every supervisor. A roster or an outlook has none.

**Time away**
- Periods away aren't private. They belong to the matching service, and apply at every charity.
- Someone who is away may do nothing, and can't supervise.
- Periods away that touch or overlap are one absence. Only the days after a check, a session or an
  appointment count toward its lapse.
- A return is refused unless the day before it is on record as a day away. So for someone who comes
  back later than their `until`, the extra days have to be recorded as another period first.

**Looking ahead**
- The window runs from today through 0 to 366 days later, 90 by default, or to the calendar's end.
- Later days go by the same rules and every record on file, except that checks and sessions dated
  after today are left out, even a failed check. They don't put anyone on a roster either.
- In a roster, a partner's check or session that the charity may not see today stays unshared, even
  if a consent begins later. One that it may see today follows its consent from day to day. An
  outlook uses every consent.
- An entry gives today's stage and missing steps, and then each later day whose steps differ from
  the day before's in more than order, with its stage, all of its steps and the causes.
- If a version of the role begins that day, that's the only cause. Otherwise the causes are the
  appointment, if it held the day before and now doesn't, and then each check or session line that
  said `counts` the day before and now doesn't, as in `status`. There may be none.
- A roster has each of the charity's roles that has begun by today, in `share`'s order.
- A role lists everyone who has had a session in it, counting or not, or has an appointment to it of
  any date, even an ended one. Supervising a session isn't having one, and nor is a session in
  another role that carries over.
- It also lists anyone who may at least observe on some day in the window, and either has a check
  that this charity issued, of any kind or outcome, or consents today to share something with it.
- People come by today's stage, highest first, then by name, in character-code order. Then comes
  each unbroken run of days in the window on which none of them may work independently.
- An outlook has each role whose roster lists the volunteer for the same window, in `status`'s
  order. So it leaves out a role that only a later consent would open to them.
