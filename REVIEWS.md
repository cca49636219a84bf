# Reviews

## 2027-01-09, of 4a8e80d
Four bugs, all seen in the built server. Everything was sent over its real sockets.

**Tried, with nothing wrong:** 2,200 drawn runs of six bags, with mixed speeds, gradual starts, stops,
slip, diverters and checkpoints, which were right wherever no bags touched. 600 runs of nonsense with
few tags, kills, handovers and changes of layout, which gave no panic and no row that didn't add up.
Four staff sending `new_shift` 1,180 times during traffic, whose closing rows had each delivery once.
Odd and unfinished staff lines, wrong logins, an unsigned report, and 10,000 beams jamming at once (3.5 s).

In the cases below there's one controller, and every belt runs at 1 m/s with `um_per_count` 1000. So
each belt's count is the same, and equals the report's time. There's a report every 100 and at each
change. `a-2 10000–11000` means `blocked` at the first count and `clear` at the second. A tag is sent
with its `blocked`.

### 1. A checkpoint makes the wrong bag certain, after one bag was in two bunches
Exit `a` is 44,000 long, with a reader `a-1` at 1,000, and beams `a-2` to `a-6` at 9,000, 17,000,
25,000, 33,000 and 42,000. Its diverter `p` at 35,000 leads to exit `x` (5,000 long, checkpoint `x-1`
at 1,500), and `q` at 40,000 to exit `y` (4,000 long, beam `y-1` at 1,500).

A, B and C are each 700 long. A snags, shares a shadow with B and drops behind it. Then it does the
same with C. B leaves by `x`, C by `y`, and A by `a`.

    a-1 1000–1700 tag A, 2000–2700 tag B, 3900–4600 tag C
    a-2 10000–11000 (B and A), 11900–12600
    a-3 18000–18700, 18900–19600, 19900–20600
    a-4 26000–26700, 27900–28900 (C and A)
    a-5 34000–34700, 35900–36600, 36800–37500
    divert p 35000, straight p 37300, divert q 42000, straight q 43700
    x-1 37500–38200 tag B
    y-1 44400–45100
    a-6 45800–46500, and reports go on to 55000

- **Right:** A and C are both uncertain. They shared a shadow at `a-4`, they're the same length, and
  neither was read again. Reading B shows that C's partner there wasn't B, and says nothing of which
  of the two is C (SPEC.md, and rules 2 and 4 in NOTES.md). If `x-1` reads no tag, C does stay uncertain.
- **Seen:** `separated place=x-1 bags=#2/B,#3/C`, and then `bag C` is `#3/C certain delivered place=a`.
  That suitcase is A, and C is at `y`. So staff are sent to the wrong exit, with no warning.

### 2. A jam that parts a bunch loses the bag that got away, and invents another
Belt `a` is 7,000 long, with a reader `a-1` at 1,000 and a beam `a-2` at 5,000. It leads onto the start
of exit `b`, 7,000 long, with beams `b-1` at 2,000 and `b-2` at 5,000. A (600 long) and B (900) reach
`a-2` nose to tail. B sticks in it for 6 s, while A rides on. Both reach the exit.

    a-1 1000–1600 tag A, 2000–2900 tag B
    a-2 5400–12900
    b-1 9400–10000 (A), 16000–16900 (B)
    b-2 12400–13000 (A), 19000–19900 (B), and reports go on to 30000

- **Right:** `entered=2 delivered=2 lost=0`. NOTES.md says that a bag in a blocked beam keeps its number
  and tag when the next belt's first beam shows that it has ridden on, and that in a jam this takes a
  shadow that no punctual bag explains, as this is. None of README.md's limits covers it.
- **Seen:** `entered=3 delivered=2 lost=1`, `appeared place=b-1 bags=#3/?`, and `bag A` is
  `#1/A uncertain lost why=overdue place=b-1`.
- It's right if `b-1` is 2 m on from `a-2`, and wrong at 3 m and 4 m. It's also wrong if the same four
  beams are all on one belt, at 1,000, 5,000, 9,000 and 12,000.

### 3. A jam that's cleared during a stop comes back as a new jam when the belt starts gently
Use the layout of bug 2, or any other with a plain beam `a-2`. Here the times and counts differ:

| Time | Count of `a` | Change |
|-|-|-|
| 0 | 0 | |
| 100 | 1000 | `blocked a-2` |
| 4000, 4100 | 5000 | |
| 9000 | 5000 | `clear a-2` |
| 60000 | 5000 | |
| 60100 | 5020 | |
| 60200 | 5100 | |

- **Right:** `jams` has one jam, which ended at 9 s. The beam has been clear ever since.
- **Seen:** at count 5020 it also has `2 current blocked place=a-2 began=…00:01:00.100Z`. That ends at
  the next report, and stays at the top of the list as the latest jam.
- Stopping, clearing by hand and restarting is the usual end of a jam. It happened with a belt that
  speeds up at 1 m/s², and with one that runs at 0.4 m/s, but not with one that leaps to 1 m/s.

### 4. A checkpoint takes a tag that's sent just after its shadow
Use the layout of the cases in TICKET.md. Send `a-1 1000–1700 tag A`, `a-2 6000–6700`, `b-1 9500–10200`
and `b-2 13000–13700 tag A`. Then send `tag b-2 X` at 13720, and don't block the beam again.

- **Right:** `entered=1`, and A is certain. NOTES.md says that a tag is ignored if it's sent outside a
  shadow, as one that's 200 mm late is.
- **Seen:** `entered=2 delivered=2 uncertain_delivered=2`, with `#2/X` delivered and A uncertain. It's
  minor, since README.md tells controllers to send a tag while its bag blocks the beam.

### For the owner to decide
These follow from the rules as they're written, or are named as limits. Each was seen, and could
mislead staff.

Not under "Limits" in README.md:
- **A belt that slips badly is shown as `sound`.** After six good bags, `a` slipped 60% for 25 more.
  `slip` still had `a sound from=a-1 to=a-2 percent=0.0`, `jams` had nothing, and the 31 suitcases were
  `entered=81 lost=50`. NOTES.md says that such slip isn't measured, but not that the old verdict stays.
- **A controller that restarts while its belt runs on.** With 3 s of reports missing, a bag that was in
  no beam was lost, and an untagged one appeared. With 1 s missing it was only uncertain.
- **A beam that's stuck on `blocked`** loses every bag that passes, and the next beam enters each again.
  Five suitcases were `entered=10 lost=5`. `jams` does show the beam.
- **A bag that's taken back off a stopped belt's first reader,** after its tag was read, is delivered as
  uncertain beside the next bag that's put there.
- **A replayed datagram diverts acknowledgments,** even with `REPORT_KEY`. A stranger who resent one old
  signed report after each new one got all four acks, and the controller got none.
- **A data file that's cut short** isn't refused. With half of its journal gone, the server started at
  `entered=32` in place of 61, and only its log said that a torn line had been removed.

Under "Limits", or in NOTES.md:
- A row of three lookalikes that slipped by its spacing gave wrong names as certain, and one lost bag.
- A small bag that snagged beside another was shown as lost, and the other stayed certain.
- A link that was down for over 60 s, a clock 5 s behind, a restart with a bag in a beam, and a shared
  shadow at a checkpoint each counted one suitcase twice.
- On a 30 m stretch with bags 1.5 m apart, one that fell off left nine delivered as uncertain.
- A 2.6 m bag that stood on a stopped belt was shown as a jam on the next.
- 14 of the 2,200 drawn runs showed a bag as lost that wasn't. In each, bags had touched or piled up.
  The three that I looked at had bunches of three or four. I didn't establish that all 14 are within
  the limits under "Stops".
- The open question in NOTES.md: a bag that's in transit at a handover is in both shifts' `entered`.

The two checkpoint limits that TICKET.md accepts are left out. One try each at "A bunch that parts while
reports are held up" and at a diverter that takes part of a bunch came out right. I didn't try the
limits on a merge's brink, on a bunch that reaches a third belt, or on lengths that differ by just
the tolerance.
