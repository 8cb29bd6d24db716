# Reviews

## 2027-01-09, at aa1d817
Two small bugs, both about names. Unless a case says otherwise, the day is `--today 2026-06-01`.

### What was tried
- A separate day-by-day model, written for this review, against the whole text of `status`, `share`,
  `roster` and `outlook` on 6,000 random files, with some 14,000 shortcuts. They never differed.
- Files cut short, doubled, linked, piped, with a BOM or CRLF, or not in UTF-8. Repeated, misspelled
  and null fields, the largest numbers, both ends of the calendar, time zones, a full disk, and
  names in several scripts. Each got the right answer or a refusal, apart from the bugs below.
- The library from a new program, and each gap that README.md and NOTES.md name.
- Size. A year's roster of 20,000 people in three roles took 1.5 s with 100,000 sessions, and 16 s
  with a million. One of 500 people in ten roles, with ten years of weekly sessions each, took 17 s.

### Bugs
**1. One referee counts twice if a Turkish name is once written in capitals.**

    {"type":"charity","name":"shelter"}
    {"type":"volunteer","name":"ann"}
    {"type":"role","charity":"shelter","name":"driver","on":"2026-01-01","checks":[{"kind":"reference","needed_for":"independent","count":2}],"observations":0,"supervised_sessions":0}
    {"type":"check","id":"S1","volunteer":"ann","issuer":"shelter","kind":"reference","source":"Ayşe Yılmaz","outcome":"passed","on":"2026-02-01"}
    {"type":"check","id":"S2","volunteer":"ann","issuer":"shelter","kind":"reference","source":"AYŞE YILMAZ","outcome":"passed","on":"2026-03-01"}

- Right: `status FILE ann` says `may work under supervision`, and `missing to work independently:
  1 reference`, as it does for `Ayşe Kaya` and `AYŞE KAYA`. NOTES.md says that sources are told
  apart "without regard to case".
- Seen: `may work independently`, on one referee's word. `İpek` and `ipek` are two as well. And a
  volunteer named `Ayşe Yılmaz` may have a reference from `AYŞE YILMAZ`, which should be refused as
  her own.

**2. An invisible direction mark in a source stops the whole file, for a reason that isn't true.**
Such marks come along when a name is pasted from mail or a contact list. In the file above, make the
sources `"Dr Rao"` and `"Dr Rao\u200e"`.

- Right: they're one referee, since NOTES.md says that invisible characters are disregarded, and
  neither page rules such a name out. If it's to be refused, the error should say what's wrong.
- Seen: every command exits with 1, and `line 5: source: must be one line, with no space at either
  end`. The name is one line and has no space at either end, so there's nothing to see and mend.

### For the owner to decide
Each was seen, follows NOTES.md, and could hurt someone. The question that NOTES.md opens with
stands too.

1. **Following a shortcut can leave someone worse off, and the line doesn't warn them.** To work
   independently, a role needs three references of any age and one within 12 months. Ann has three
   from the shelter, of 2025-02-01. The pantry, which it accepts, has a failed one of 2025-09-01 and
   a pass of 2026-03-01. She's told `missing to work independently: 1 reference`, and `consent to
   share pantry's references would supply 1`. She consents, and is told `missing to work
   independently: 2 references`. That meets rule 13 only if "that step" means the need behind it,
   and not the line that she reads. If the first need is instead two references to observe, she
   falls from `may work under supervision` to `may not take part`. Either way the shelter has now
   seen the failure. Should such a line be left out, or carry a warning?
2. **A shortcut is given on the day of a withdrawal, when it can't be followed.** With a new consent
   of that day on file, `status` still gives the same step and the same line.
3. **A role can lapse unannounced if it's reached only by sessions that carry over.** The shelter's
   packers need no checks, and one session within three months, which may be as a sorter. Ann has
   only a sorter's session, of 2026-04-01. `status` lets her pack independently until 2026-06-30,
   but her outlook has no such role, and its roster omits her and says `no supervisor`.
4. **Looking ahead ignores a failed check that's on file for tomorrow.** The roster and the outlook
   say `may work independently` for all 90 days, and tomorrow's `status` says `may not take part`.
   A roster does the same if a consent that begins next week will share a partner's failure.
5. **A later, shorter grant cuts off an open-ended one.** Ann is appointed from 2026-01-01 with no
   end, and again for 2026-02-01 to 2026-02-07. After that week she's no longer appointed.
6. **A return silently shortens an absence that's entered after it.** After `away` on 2026-03-01 and
   `returned` on 2026-03-05, a correction of `away` from 2026-03-01 until 2026-08-01 is taken and
   does nothing. She may work, and nothing lapses.
7. **One referee counts twice if the spelling differs at all,** even as `O'Neil` and `O’Neil`, where
   only the keyboard differs, or as `José` and `Jose`.

These were settled by an earlier ticket, and still behave as it says:
- Withdrawing consent lifts a partner's failure. The roster announces it: `from 2026-06-10: may work
  independently`.
- A withdrawal doesn't cancel a consent with a later date, so sharing starts again by itself.
- A late revocation at a partner takes a shared session out of `share`, which hints at the check.
- Two real shifts in a day count once.

## 2027-01-09, a second review, at 518ff4b
Two more bugs: a slow roster, and a small one in names. The code is as the review above found it, so
its findings stand. Again the day is `--today 2026-06-01`.

### What was tried
- On 1,500 random files, with some 4,000 shortcuts: the answers without their shortcuts are those of
  the program before that ticket (1319827). Shuffling and repeating records changes only the order
  of lines, and which of a shift's sessions counts. Later records don't touch today's `status` or
  `share`, and a short outlook agrees with a long one.
- Some 30,000 pairs of sources, for every Unicode 14 character's cases, composed forms and spacing.
  The only letter that wrongly makes two referees is the Turkish one above.
- Names that look like options, odd `--days` and `--today`, and bad JSON inside a role's lists.
- A chain of 200,000 copies, and one of 100,000 supervisors entered backwards. Each took 0.5 s.
- From a new program, writing records as JSON and reading them back, and adding to a copy of a
  reviewed register.
- Rosters with many roles and years of sessions, and mistakes that a clerk would try to correct.

### Bugs
**1. A roster takes nearly two minutes at a large charity that has kept its old sessions.** This
writes 5,000 people who each work weekly in one of 30 roles, for the number of weeks that it's given:

    import datetime, json, sys
    def day(n): return str(datetime.date(2026, 6, 1) + datetime.timedelta(n))
    def add(type, **fields): print(json.dumps({"type": type, **fields}))
    add("charity", name="shelter"); add("volunteer", name="bob")
    for r in range(30):
        add("role", charity="shelter", name=f"r{r}", on=day(-4000), checks=[], observations=0,
            supervised_sessions=3, sessions_valid_months=12, max_days_away=90)
        add("appointment", volunteer="bob", charity="shelter", role=f"r{r}", on=day(-4000))
    for v in range(5000):
        add("volunteer", name=f"v{v}")
        add("check", id=f"c{v}", volunteer=f"v{v}", issuer="shelter", kind="reference",
            source="Mo", outcome="passed", on=day(-4000))
        for w in range(int(sys.argv[1])):
            add("session", id=f"{v}.{w}", volunteer=f"v{v}", supervisor="bob", charity="shelter",
                role=f"r{v % 30}", kind="supervised", on=day(-7 * w - 1 - v % 7))

| `roster FILE shelter` | `--days 0` | 90 days | `--days 366` |
|-|-|-|-|
| 53 weeks | 1.4 s | 5.5 s | 11.5 s |
| 520 weeks | 12.7 s | 51 s | 110 s |

- Right: little more than the time to read the file and answer for today. The roster's ticket
  (cfd51ad) says that one of 20,000 people "should take a few seconds at most". The nine earlier
  years have all lapsed, and the two files give the same rosters, byte for byte.
- Seen: the times above. With 20,000 people in 20 roles, and two years of weekly sessions and
  holidays, a roster took 42 s for 90 days and 90 s for a year, against 12 s for today alone.

**2. A reference with a blank source counts as a referee, if the blank is an invisible character.**
In the five-line file of the review above, make the sources `"Dr Rao"` and `"\u200b"`.

- Right: a bad line, as it is for the source `""`. NOTES.md says that invisible characters are
  disregarded in a source, so this one names nobody.
- Seen: `may work independently`, with a line that reads `from shelter (), …: counts`. `"\u3164"`
  does the same. So does `"\u2800"`, which prints as a space, and `"Dr Rao\u2800"` is a second
  referee beside `"Dr Rao"`.

### For the owner to decide
Each was seen, could be what was meant, and could hurt someone.

1. **Ending an appointment or an acceptance doesn't cancel a renewal that's on file.** Bob is
   appointed until 2026-06-30, and again from 2026-07-01. The shelter ends his appointment on
   2026-05-20. From 2026-07-01 he may work independently again, and so supervise. A partner whose
   acceptance was ended comes back in the same way. README.md warns of this only for consent.
2. **Trying to strike a session can revoke someone else's check.** Ann's session and Bob's background
   check both have the id `7`, which is taken, though README.md says that a repeated id is refused.
   A `revocation` of `7` is taken too. Ann's session still counts, and Bob `may not take part`. No
   record strikes a session that was entered by mistake.
3. **Someone who works every week drops to observing when her first observation lapses.** The role
   needs one observation and three supervised sessions, valid for 12 months. Ann observed on
   2025-05-01, and has had a supervised session every week since. Now she only `may observe`, and
   her sessions since 2026-05-01 say `the volunteer wasn't cleared for it that day`.
4. **A failed background check isn't shown under a role that asks only for references.** Even if the
   shelter failed Ann itself, `share` says `may work independently`, and doesn't mention it.
5. **The reason that's given can send someone for a check that won't count.** The shelter doesn't
   accept the pantry's checks, but Ann's old one says only `lapsed with age`. She renews it there,
   and is then told `not accepted from there`. Likewise today's session in a role that doesn't carry
   over says `too recent to count today`, and never will count.
6. **A partner can pass off a borrowed check by filing it as a `check`.** The shelter files one with
   the source `pantry`, a charity on record. It counts at the clinic, which accepts only the
   shelter's, even after the pantry revokes its own. Should a charity's name be refused as a source?
7. **A cancelled holiday can't be taken back.** `returned` on its first day stops the whole file.
   On its second day it leaves one day away, on which nobody whom that person supervises gets credit.
