# Reviews

## 2027-01-09, of 4a8e80d
Four bugs, all seen in the built server. Everything was sent over its real sockets.

**Tried, with nothing wrong:** 2,200 drawn runs of six bags, with mixed speeds, gradual starts, stops,
slip, diverters and checkpoints, which were right wherever no bags touched. 600 runs of nonsense with
few tags, kills, handovers and changes of layout, which gave no panic and no row that didn't add up.
Four staff sending `new_shift` 1,180 times during traffic, whose closing rows had each delivery once.
Odd and unfinished staff lines, wrong logins, an unsigned report, and 10,000 beams jamming at once (3.5 s).

In the cases below there's one controller, and every belt runs at 1 m/s with `um_per_count` 1000. So
each belt's count is the same, and equals the report's time. There's a report every 100 and at each
change. `a-2 10000–11000` means `blocked` at the first count and `clear` at the second. A tag is sent
with its `blocked`.

### 1. A checkpoint makes the wrong bag certain, after one bag was in two bunches
Exit `a` is 44,000 long, with a reader `a-1` at 1,000, and beams `a-2` to `a-6` at 9,000, 17,000,
25,000, 33,000 and 42,000. Its diverter `p` at 35,000 leads to exit `x` (5,000 long, checkpoint `x-1`
at 1,500), and `q` at 40,000 to exit `y` (4,000 long, beam `y-1` at 1,500).

A, B and C are each 700 long. A snags, shares a shadow with B and drops behind it. Then it does the
same with C. B leaves by `x`, C by `y`, and A by `a`.

    a-1 1000–1700 tag A, 2000–2700 tag B, 3900–4600 tag C
    a-2 10000–11000 (B and A), 11900–12600
    a-3 18000–18700, 18900–19600, 19900–20600
    a-4 26000–26700, 27900–28900 (C and A)
    a-5 34000–34700, 35900–36600, 36800–37500
    divert p 35000, straight p 37300, divert q 42000, straight q 43700
    x-1 37500–38200 tag B
    y-1 44400–45100
    a-6 45800–46500, and reports go on to 55000

- **Right:** A and C are both uncertain. They shared a shadow at `a-4`, they're the same length, and
  neither was read again. Reading B shows that C's partner there wasn't B, and says nothing of which
  of the two is C (SPEC.md, and rules 2 and 4 in NOTES.md). If `x-1` reads no tag, C does stay uncertain.
- **Seen:** `separated place=x-1 bags=#2/B,#3/C`, and then `bag C` is `#3/C certain delivered place=a`.
  That suitcase is A, and C is at `y`. So staff are sent to the wrong exit, with no warning.

### 2. A jam that parts a bunch loses the bag that got away, and invents another
Belt `a` is 7,000 long, with a reader `a-1` at 1,000 and a beam `a-2` at 5,000. It leads onto the start
of exit `b`, 7,000 long, with beams `b-1` at 2,000 and `b-2` at 5,000. A (600 long) and B (900) reach
`a-2` nose to tail. B sticks in it for 6 s, while A rides on. Both reach the exit.

    a-1 1000–1600 tag A, 2000–2900 tag B
    a-2 5400–12900
    b-1 9400–10000 (A), 16000–16900 (B)
    b-2 12400–13000 (A), 19000–19900 (B), and reports go on to 30000

- **Right:** `entered=2 delivered=2 lost=0`. NOTES.md says that a bag in a blocked beam keeps its number
  and tag when the next belt's first beam shows that it has ridden on, and that in a jam this takes a
  shadow that no punctual bag explains, as this is. None of README.md's limits covers it.
- **Seen:** `entered=3 delivered=2 lost=1`, `appeared place=b-1 bags=#3/?`, and `bag A` is
  `#1/A uncertain lost why=overdue place=b-1`.
- It's right if `b-1` is 2 m on from `a-2`, and wrong at 3 m and 4 m. It's also wrong if the same four
  beams are all on one belt, at 1,000, 5,000, 9,000 and 12,000.

### 3. A jam that's cleared during a stop comes back as a new jam when the belt starts gently
Use the layout of bug 2, or any other with a plain beam `a-2`. Here the times and counts differ:

| Time | Count of `a` | Change |
|-|-|-|
| 0 | 0 | |
| 100 | 1000 | `blocked a-2` |
| 4000, 4100 | 5000 | |
| 9000 | 5000 | `clear a-2` |
| 60000 | 5000 | |
| 60100 | 5020 | |
| 60200 | 5100 | |

- **Right:** `jams` has one jam, which ended at 9 s. The beam has been clear ever since.
- **Seen:** at count 5020 it also has `2 current blocked place=a-2 began=…00:01:00.100Z`. That ends at
  the next report, and stays at the top of the list as the latest jam.
- Stopping, clearing by hand and restarting is the usual end of a jam. It happened with a belt that
  speeds up at 1 m/s², and with one that runs at 0.4 m/s, but not with one that leaps to 1 m/s.

### 4. A checkpoint takes a tag that's sent just after its shadow
Use the layout of the cases in TICKET.md. Send `a-1 1000–1700 tag A`, `a-2 6000–6700`, `b-1 9500–10200`
and `b-2 13000–13700 tag A`. Then send `tag b-2 X` at 13720, and don't block the beam again.

- **Right:** `entered=1`, and A is certain. NOTES.md says that a tag is ignored if it's sent outside a
  shadow, as one that's 200 mm late is.
- **Seen:** `entered=2 delivered=2 uncertain_delivered=2`, with `#2/X` delivered and A uncertain. It's
  minor, since README.md tells controllers to send a tag while its bag blocks the beam.

### For the owner to decide
These follow from the rules as they're written, or are named as limits. Each was seen, and could
mislead staff.

Not under "Limits" in README.md:
- **A belt that slips badly is shown as `sound`.** After six good bags, `a` slipped 60% for 25 more.
  `slip` still had `a sound from=a-1 to=a-2 percent=0.0`, `jams` had nothing, and the 31 suitcases were
  `entered=81 lost=50`. NOTES.md says that such slip isn't measured, but not that the old verdict stays.
- **A controller that restarts while its belt runs on.** With 3 s of reports missing, a bag that was in
  no beam was lost, and an untagged one appeared. With 1 s missing it was only uncertain.
- **A beam that's stuck on `blocked`** loses every bag that passes, and the next beam enters each again.
  Five suitcases were `entered=10 lost=5`. `jams` does show the beam.
- **A bag that's taken back off a stopped belt's first reader,** after its tag was read, is delivered as
  uncertain beside the next bag that's put there.
- **A replayed datagram diverts acknowledgments,** even with `REPORT_KEY`. A stranger who resent one old
  signed report after each new one got all four acks, and the controller got none.
- **A data file that's cut short** isn't refused. With half of its journal gone, the server started at
  `entered=32` in place of 61, and only its log said that a torn line had been removed.

Under "Limits", or in NOTES.md:
- A row of three lookalikes that slipped by its spacing gave wrong names as certain, and one lost bag.
- A small bag that snagged beside another was shown as lost, and the other stayed certain.
- A link that was down for over 60 s, a clock 5 s behind, a restart with a bag in a beam, and a shared
  shadow at a checkpoint each counted one suitcase twice.
- On a 30 m stretch with bags 1.5 m apart, one that fell off left nine delivered as uncertain.
- A 2.6 m bag that stood on a stopped belt was shown as a jam on the next.
- 14 of the 2,200 drawn runs showed a bag as lost that wasn't. In each, bags had touched or piled up.
  The three that I looked at had bunches of three or four. I didn't establish that all 14 are within
  the limits under "Stops".
- The open question in NOTES.md: a bag that's in transit at a handover is in both shifts' `entered`.

The two checkpoint limits that TICKET.md accepts are left out. One try each at "A bunch that parts while
reports are held up" and at a diverter that takes part of a bunch came out right. I didn't try the
limits on a merge's brink, on a bunch that reaches a third belt, or on lengths that differ by just
the tolerance.

## 2027-01-09, a second look, of 9fe30a7
Four more bugs, numbered on from those above, and all seen in the built server over its real sockets.
This review looked at changes of layout, rollbacks, encoders, loops, failing links and size.

**Tried, with nothing wrong:**
- 68 runs in real time with two or three controllers: 30% loss, links down for up to 50 s, acks alone
  lost, and the server frozen for up to 50 s or killed for up to 80 s. Each gave the same `counts`,
  `slip`, `jams` and `bag` as a run with no fault, apart from bags' numbers and times.
- About 3,700 runs on drawn layouts, with loops, joins midway, diverters that are close together or
  only pulse, wrapping counts, clocks 50 ms apart, and bags of 150 to 1,950 mm. The counts were wrong
  in 29: one with bug 6, 12 with the encoders of bug 8, 15 whose rollbacks could add up to over 1 m,
  and one with a pile of three bags. I read 13 of those. No bag was certain at the wrong exit.
- 2,000 belts with 16,000 bags on them, 2,000 controllers, 990 m belts with 60 beams, and 205,000
  journeys. Each ran faster than real time, and had the same counts after a kill.
- Empty datagrams, ones of 8,192, 8,193 and 60,000 bytes, CRLF, and a misspelled key in the layout.

The cases are written as in the review above.

### 5. A checkpoint that displaces a bag makes its partner in a bunch certain, at the wrong exit
Belt `a` is 10,000 long, with a reader `a-1` at 1,000 and a beam `a-2` at 8,000. Belt `c` is 3,000 long,
with a reader `c-1` at 1,000. Both lead onto the start of exit `m`, 24,000 long, with beams `m-1` to
`m-4` at 2,000, 10,000, 19,000 and 22,000. Its diverter `p` at 12,000 leads to exit `x` (5,000 long,
checkpoint `x-1` at 1,500), and `q` at 20,000 to exit `y` (4,000 long, beam `y-1` at 1,500).

A, B and C are each 700 long. A and B slip by their spacing, so A is given B's name, as README.md's
limits say. C then merges into A's shadow, and they part again. B leaves by `x`, C by `y`, and A by `m`.

    a-1 1000–1700 tag A, 4000–4700 tag B
    c-1 10700–11400 tag C
    a-2 11000–11700, 14000–14700
    m-1 14700–15700 (C and A), 18000–18700
    m-2 23000–23700 (C), 23780–24480 (A), 26000–26700
    divert p 27200, straight p 29500, divert q 32500, straight q 33740
    x-1 29500–30200 tag B
    m-3 32000–32700, 32780–33480
    y-1 34500–35200
    m-4 35780–36480, and reports go on to 45000

- **Right:** C is uncertain. It shared a shadow with a suitcase of its own length, and neither was read
  again. Reading B elsewhere shows that the other one isn't B, but not which of the two is C (SPEC.md,
  and rules 2 and 4). If `x-1` reads no tag, C does stay uncertain.
- **Seen:** `separated place=x-1 bags=#2/B,#3/C`, and `bag C` is `#3/C certain delivered place=m`. That
  suitcase is A, and C is at `y`. The bag that C shared its shadow with is still uncertain.
- It differs from bug 1, since there's only one bunch. README.md's "so does any other in transit whose
  only doubt was that it might be that one" describes what the program did, so it goes against SPEC.md too.

### 6. A bag that comes onto a stopped belt is lost, if that belt has rolled back
Use the layout of the cases in TICKET.md, with `b-2` as a plain beam. Belt `a` runs throughout. Belt `b`
stops and rolls back 300 mm, as a loaded incline can. Its count is the time up to 7000, then 6700 until
12000, and then the time less 5300. A comes onto it at 8350, and waits there. These are times:

    a-1 1000–1700 tag A
    a-2 6000–6700
    b-1 13150–13850
    b-2 16650–17350, and reports go on to 25000

- **Right:** `entered=1 delivered=1 lost=0`, with A certain. It reaches `b-1` exactly when the counts say
  that it should. By rule 1 a stop loses no bag and counts none twice, and no limit names this case.
- **Seen:** `entered=2 delivered=1 lost=1`, with `appeared place=b-1 bags=#2/?` and then
  `lost place=b-1 last_beam=a-2 bags=#1/A`.
- It's right after a rollback of 100 mm. A is `early` and uncertain after 160 or 200, and lost after
  300, 500 or 900.

### 7. Correcting a beam's position by 10 mm loses every bag on the stretch after it
Exit `a` is 20,000 long, with a reader `a-1` at 1,000, and beams `a-2` at 6,000 and `a-3` at 16,000.

    a-1 1000–1700 tag A, 2500–3200 tag B, 4000–4700 tag C
    a-2 6000–6700, 7500–8200, 9000–9700
    after the report at 11000, restart the server with a-2 at 6,010
    a-3 16000–16700, 17500–18200, 19000–19700, and reports go on to 30000

- **Right:** `entered=3 delivered=3 lost=0`, and no jam. All three were seen at `a-2`, and are 2 m or
  more past it. NOTES.md only loses bags at a beam that's *added* to the layout.
- **Seen:** `entered=6 delivered=3 lost=3`. Each is `lost place=a-2 last_beam=a-2`, which says that it
  never came to the beam that last saw it. Three untagged bags appear at `a-3`, and `jams` has
  `1 current starved place=a-2`.
- It's right with `a-2` moved to 5,990.

### 8. With the coarsest encoder that a layout allows, a small bag is lost on a sound belt
Exit `a` is 8,000 long, with `um_per_count` 100000, a reader `a-1` at 1,000 and a beam `a-2` at 6,050.
Its count is the time divided by 100, rounded down. A is 330 long. The times are `a-1 1080–1410 tag A`
and `a-2 6130–6460`, and reports go on to 25000.

- **Right:** `entered=1 delivered=1`, or else the layout is refused. Both shadows last 330 ms, and the
  second is exactly on time. They're four counts and three only because of rounding.
- **Seen:** `entered=2 delivered=1 lost=1`. A is lost at `a-2`, and an untagged bag appears there.
- It's minor, since it needs so coarse an encoder. With 25.4 or 50 mm to a count, 270 drawn runs were right.

### For the owner to decide
Each was seen, and could mislead staff. These aren't under "Limits" in README.md:
- **A jam can be listed under an old one, somewhere else.** Three bags missed a branch's beam `x-1`, and
  no more were sent that way. Eight hours later a bag stuck in `a-2`, the beam before the diverter. The
  only row was `1 current starved place=x-1 spread=a-2`, with the old time as `began`.
- **An encoder that stops counting** while its belt runs gives no sign on that belt. Eight suitcases were
  `entered=16 in_transit=8`, `jams` was empty, and `losses` only named the next belt's beam.
- **A suitcase that turns,** as at a diverter or a merge, is lost and enters again without a tag. Its
  shadow went from 700 to 500, with its middle exactly on time.
- **A belt that's run backward over 1 m,** as to free a jam, can lose and double its bags. That
  happened at 1,100 mm with a bag just past a beam. NOTES.md only says that they become uncertain.
- **A bag that's lifted out of a jam at an exit's last beam is `delivered`,** as uncertain. The limits
  only say so of a checkpoint.
- **One tag that isn't a name stops its controller.** `tag a-1 ??????`, as a reader might send for a
  failed read, got `error syntax`, and the next report wasn't taken. A controller that resends it, as
  README.md tells it to, never gets past it. A blank line is refused too.
- **Suitcases with the same tag confuse a checkpoint.** Three in a row, well apart and on time, gave two
  `misnamed`, and two were delivered as uncertain.
- **A stranded bag is forgotten as soon as its journey ends.** "The latest 200,000 journeys" go by when
  they entered. One stood on a stopped belt while 205,000 others went by, and two reports after it was
  delivered, `bag` had no row for it.
- **A lone controller's clock that's set back an hour** lost and doubled a bag that was crossing between
  two of its belts in that very report. Steps back of up to 5 s, and steps forward, did no harm.

The review above left three of the limits under "Stops" untried. I aimed 200 runs at each, and didn't
read them one by one. The counts were wrong in 13 on a merge's brink, in 65 with a bunch that reaches a
third belt, and in 13 with lengths that differ by about the tolerance. In one of those on the brink, a
bag was shown as lost with no untagged one to hint at it.
