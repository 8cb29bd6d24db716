# Reviews

## 2027-01-09, at aa1d817
Two small bugs, both about names. Unless a case says otherwise, the day is `--today 2026-06-01`.

### What was tried
- A separate day-by-day model, written for this review, against the whole text of `status`, `share`,
  `roster` and `outlook` on 6,000 random files, with some 14,000 shortcuts. They never differed.
- Files cut short, doubled, linked, piped, with a BOM or CRLF, or not in UTF-8. Repeated, misspelled
  and null fields, the largest numbers, both ends of the calendar, time zones, a full disk, and
  names in several scripts. Each got the right answer or a refusal, apart from the bugs below.
- The library from a new program, and each gap that README.md and NOTES.md name.
- Size. A year's roster of 20,000 people in three roles took 1.5 s with 100,000 sessions, and 16 s
  with a million. One of 500 people in ten roles, with ten years of weekly sessions each, took 17 s.

### Bugs
**1. One referee counts twice if a Turkish name is once written in capitals.**

    {"type":"charity","name":"shelter"}
    {"type":"volunteer","name":"ann"}
    {"type":"role","charity":"shelter","name":"driver","on":"2026-01-01","checks":[{"kind":"reference","needed_for":"independent","count":2}],"observations":0,"supervised_sessions":0}
    {"type":"check","id":"S1","volunteer":"ann","issuer":"shelter","kind":"reference","source":"Ayşe Yılmaz","outcome":"passed","on":"2026-02-01"}
    {"type":"check","id":"S2","volunteer":"ann","issuer":"shelter","kind":"reference","source":"AYŞE YILMAZ","outcome":"passed","on":"2026-03-01"}

- Right: `status FILE ann` says `may work under supervision`, and `missing to work independently:
  1 reference`, as it does for `Ayşe Kaya` and `AYŞE KAYA`. NOTES.md says that sources are told
  apart "without regard to case".
- Seen: `may work independently`, on one referee's word. `İpek` and `ipek` are two as well. And a
  volunteer named `Ayşe Yılmaz` may have a reference from `AYŞE YILMAZ`, which should be refused as
  her own.

**2. An invisible direction mark in a source stops the whole file, for a reason that isn't true.**
Such marks come along when a name is pasted from mail or a contact list. In the file above, make the
sources `"Dr Rao"` and `"Dr Rao\u200e"`.

- Right: they're one referee, since NOTES.md says that invisible characters are disregarded, and
  neither page rules such a name out. If it's to be refused, the error should say what's wrong.
- Seen: every command exits with 1, and `line 5: source: must be one line, with no space at either
  end`. The name is one line and has no space at either end, so there's nothing to see and mend.

### For the owner to decide
Each was seen, follows NOTES.md, and could hurt someone. The question that NOTES.md opens with
stands too.

1. **Following a shortcut can leave someone worse off, and the line doesn't warn them.** To work
   independently, a role needs three references of any age and one within 12 months. Ann has three
   from the shelter, of 2025-02-01. The pantry, which it accepts, has a failed one of 2025-09-01 and
   a pass of 2026-03-01. She's told `missing to work independently: 1 reference`, and `consent to
   share pantry's references would supply 1`. She consents, and is told `missing to work
   independently: 2 references`. That meets rule 13 only if "that step" means the need behind it,
   and not the line that she reads. If the first need is instead two references to observe, she
   falls from `may work under supervision` to `may not take part`. Either way the shelter has now
   seen the failure. Should such a line be left out, or carry a warning?
2. **A shortcut is given on the day of a withdrawal, when it can't be followed.** With a new consent
   of that day on file, `status` still gives the same step and the same line.
3. **A role can lapse unannounced if it's reached only by sessions that carry over.** The shelter's
   packers need no checks, and one session within three months, which may be as a sorter. Ann has
   only a sorter's session, of 2026-04-01. `status` lets her pack independently until 2026-06-30,
   but her outlook has no such role, and its roster omits her and says `no supervisor`.
4. **Looking ahead ignores a failed check that's on file for tomorrow.** The roster and the outlook
   say `may work independently` for all 90 days, and tomorrow's `status` says `may not take part`.
   A roster does the same if a consent that begins next week will share a partner's failure.
5. **A later, shorter grant cuts off an open-ended one.** Ann is appointed from 2026-01-01 with no
   end, and again for 2026-02-01 to 2026-02-07. After that week she's no longer appointed.
6. **A return silently shortens an absence that's entered after it.** After `away` on 2026-03-01 and
   `returned` on 2026-03-05, a correction of `away` from 2026-03-01 until 2026-08-01 is taken and
   does nothing. She may work, and nothing lapses.
7. **One referee counts twice if the spelling differs at all,** even as `O'Neil` and `O’Neil`, where
   only the keyboard differs, or as `José` and `Jose`.

These were settled by an earlier ticket, and still behave as it says:
- Withdrawing consent lifts a partner's failure. The roster announces it: `from 2026-06-10: may work
  independently`.
- A withdrawal doesn't cancel a consent with a later date, so sharing starts again by itself.
- A late revocation at a partner takes a shared session out of `share`, which hints at the check.
- Two real shifts in a day count once.
