# Following bags between beams
This server follows suitcases along an airport's conveyors, where each tag is read once and light beams see the rest of the journey. The belts' controllers tell it over UDP how far each belt has moved, when each beam is blocked and how each diverter is set. It predicts where each bag should appear next, and compares that with what the beams see. Maintenance staff ask it over TCP where identities were lost, which belts are slipping and where a jam began.

## The words that it uses
- A **bag** is the server's record of a suitcase, and has a number. Its **journey** lasts until it's delivered or lost, which is its **ending**.
- A belt's **travel** is how far it has moved, by the counts of its encoder. Bags are predicted by travel and not by time.
- A **shadow** is the stretch of travel for which a beam is blocked. Its start says where a suitcase is, and its length says how long that is. The server gives each shadow to the bags that best explain it. If none does, a **stranger** enters, which is a bag without a tag.
- A **bunch** is two or more bags that are so close that they cast one shadow.
- A bag is **certain** if the server has no reason to think that it's some other suitcase. It's **uncertain** if it may be, as after a bunch, and the suitcases that it may be are its **rivals**. It becomes certain again when evidence has ruled out the last of them.
- A **feeder** is a belt that puts its bags onto another, at a **join**. A **diverter** can push bags off partway along a belt, onto a **branch**. If it moves just as a bag comes by, that bag is **sought both ways** until a beam shows which way it went.
- A **reader** is a beam that also reads tags. Bags enter at the first one, and a later one is a **checkpoint**, which can say which bag is which again.

## Try it
Build the server and start it:

    stet build
    tmp/main --layout demo/layout.json --controllers 127.0.0.1:7100 --staff 127.0.0.1:7101

It's ready when it prints `listening for staff on 127.0.0.1:7101`. The first start also logs three warnings, which begin like this:

    app: WARNING: the data folder has no store, so the server is starting with no data. …
    backup: the server doesn't know of any backup outside this machine. …
    journal: state wasn't in data, so a new empty one was created there

None of them matters for a trial. The first and the last say that the data folder is new, and the second is repeated at each start. At a real site, set `DATA_THERE=1` after the first start, so that the server refuses to start if its data goes missing, and see `stet doc BACKUPS`.

In another terminal, play a shift in which a belt slips, two bags bunch, one falls off and one jams:

    python3 demo/shift.py 7100 7101

The script then asks what staff would ask. Its output begins like this, with times in place of the dots:

    > counts
    entered=9 in_transit=0 delivered=8 lost=1 uncertain_in_transit=0 uncertain_delivered=0
    > losses
    bunched place=west-2 bags=2 latest=…
    stretched place=main-1 bags=1 latest=…
    lost place=main-2 last_beam=main-1 bags=1 latest=…
    > slip
    east slipping from=east-1 to=east-2 percent=4.0
    main sound from=main-1 to=main-2 percent=0.0
    main sound from=main-2 to=main-3 percent=0.0
    west unmeasured
    spur unmeasured
    > jams
    1 ended blocked place=main-1 began=… ended=…

So one bag fell off between the beams `main-1` and `main-2`, the belt `east` slips by 4%, and a bag stuck in `main-1`.

Stop the server with Ctrl-C. It saves to the folder `data`, or to `--data DIR`, so remove that folder to get the same output again. Only one server can use a folder, and a second one ends with exit code 3. To listen beyond this machine it needs `REPORT_KEY` and `STAFF_TOKENS`, as below. Nothing is encrypted.

## The layout
[demo/layout.json](demo/layout.json) shows every field. Positions are millimeters from a belt's start.
- A belt has a `controller`, a `length_mm`, the `um_per_count` of its encoder, at least one beam, and any `diverters`.
- `onto` says where a belt or a diverter puts its bags. Several may lead onto one belt. A belt without it is an exit, and delivers its bags.
- A beam with `"reader": true` has a tag reader. If a beam, a diverter or a join comes before it on its belt, it's a [checkpoint](#checkpoints). Otherwise bags enter there.
- The next thing after a join has to be a beam. A beam has to be at least 1 m from each join and diverter on its belt, on either side, and from the belt's end.
- Names are unique, and have up to 32 letters, digits, `-` or `_`, as do tags. There can be 2,000 belts, each with 64 beams and diverters.

## Checkpoints
A checkpoint's tags take effect once their shadow has ended, and the belt has run 50 mm more. If it reads no tag in a shadow, it's a plain beam.

A tag means the latest bag that has it, unless that was delivered as certain. Failing that, an untagged bag that the shadow may belong to takes the tag, or else a new bag enters. That bag is then in transit at the checkpoint, under its own number, even if it was on another belt, lost, or delivered as uncertain.

- **A shadow of its own** has one tag, at most one bag by the beams, and isn't too long for the tag's bag. That bag becomes certain.
- Another bag in transit becomes certain with it only if no other suitcase could be that bag, as when just those two had bunched. It stays uncertain if the tag's bag had also bunched with a third that's still in doubt, or is read away from where the beams had it. A bag that had gone missing and turns up again counts as read in its place.
- If the beams gave that shadow to another bag, that one is **displaced**, and is uncertain until a checkpoint reads it. It takes the place or the ending that the tag's bag had, or is still waited for if the tag's bag is new.
- An untagged bag that would take a lost ending was the same suitcase, and is **struck off**. `entered` and `lost` each fall by one, and its number is never used again.
- **Any other shadow is shared.** Each tag's bag joins those that the beams put there, and all are uncertain.

Each tag that a checkpoint reads is looked for on every belt. With 2,000 belts, that takes about 1 ms.

## Controllers
A datagram describes one moment. One of over 8,192 bytes is dropped without a reply.

    report plc-1 1 1 1700000000000
    belt east 18250
    blocked east-1
    tag east-1 0125123456
    belt west 940

The first line is `report CONTROLLER RUN NUMBER TIME`. RUN has to be higher each time that the controller restarts. NUMBER counts the run's reports from 1. TIME is in milliseconds since 1970, and the controllers' clocks should agree to about 50 ms.

Each `belt NAME COUNT` gives an encoder's count, which wraps at 2³². Under it come the changes at that count: `blocked BEAM`, `clear BEAM`, `tag BEAM TAG`, `divert DIVERTER` and `straight DIVERTER`. Send a tag while its bag blocks the beam. Repeating a state is harmless, and a run's first report should state them all.

Report all of a controller's belts at each change, every 100 ms while any moves, and every second otherwise. Resend each report at least once a second until it's acknowledged, with at most 256 outstanding.

If a controller falls silent, those that its belts send bags to are held up for as much as 60 s, and so are those that they send bags to. Their reports aren't acknowledged meanwhile, and staff see their belts as they were. Once it has resent its reports, tracking catches up as if nothing had happened. The rest of the site only pauses for 3 s.

| Reply | Meaning |
|-|-|
| `ack CONTROLLER RUN NUMBER` | That run's reports up to NUMBER are applied and on disk. A controller that no longer has the next one has to start a new run. |
| `error PROBLEM line N` | The whole report was refused, and later ones wait for it. |

If `REPORT_KEY` is set (16 bytes or more), every datagram in both directions ends with `mac HEX` and a newline. HEX is the HMAC-SHA-256 of all that comes before it. Others are ignored.

## Staff
Send a line, and get `ok N` and N rows, or `error …`. If `STAFF_TOKENS` is set, as in `ann:TOKEN,bo:TOKEN`, the first line has to be `login TOKEN`. A bag is shown as `#NUMBER/TAG`, with `?` for no tag.

| Line | Rows |
|-|-|
| `counts` | How many bags entered and weren't struck off, and how many are in transit, delivered and lost, for the current [shift](#shifts) |
| `counts all` | The same since the server was first started, whatever shifts there have been |
| `new_shift` | The closing row of `counts`. It ends the current shift, and starts the next |
| `losses` | The 100 places where most identities were lost or put in doubt |
| `incidents [BEFORE]` | The latest 100 incidents, or those before a number |
| `slip` | Each stretch between two beams of a belt, worst first |
| `jams` | Up to 100 jams, current ones first, with where each began and the beams that it spread to |
| `bag TAG` | Where that bag is, or how its journey ended |
| `belt NAME` | The bags on a belt, and how far each is from its next beam |
| `belts`, `controllers` | Each belt's travel, and each controller's last report |

A bag that a diverter may or may not have taken is listed on the diverter's belt, with `also_sought_on=BELT`, until a beam shows which way it went. Meanwhile its `nose_mm` stops at that belt's length, and `due_in_mm` is measured from there.

An incident is one of these: a bag was `lost`; bags `bunched` into one shadow, or may have; a shadow was `stretched`, `early` or `late`; uncertain bags were `separated`; a shadow `appeared` that no bag explains; a bag passed a reader `unread`; or a belt was `recounted` after a restart. At a checkpoint, a lost bag can be `found`, or a certain one `misnamed` as it's displaced. `losses` leaves out `separated` and `found`, and keeps a found bag's `lost`, since that place still needs a visit. A jam's beam is `blocked` if bags stuck in it, and `starved` if they stuck before it. [NOTES.md](NOTES.md) has the thresholds.

### Shifts
There's one shift for the whole site, and only the current one is kept, so copy the closing row down. Only `counts` starts afresh, and bags' numbers carry on.

A new shift takes over the bags that are in transit, and counts them in its `entered`. So with three bags on the belts it starts at `entered=3 in_transit=3`, and it gets their deliveries or losses. It also takes over a bag that a checkpoint brings back from an earlier shift. Every row adds up, but such bags are in the `entered` of both shifts, so use `counts all` for a total.

`new_shift` is answered once the new shift is on disk. After `error not saved`, nothing has changed. After `error may have been saved`, or no answer, look at `counts` before you send it again. If the shift did start, its closing row is gone.

## Limits
In these cases, what you read can be wrong. Check for them before you send anyone after a bag. The usual sign is a `lost` bag and an untagged one that `appeared` nearby.

### Links and controllers
- **A link that's down for over 60 s,** counting until its reports have been resent. Tracking goes on without that controller. Each bag that leaves its belts meanwhile appears without a tag on the next, and is counted as lost when the link is back.
- **A clock that's far off.** Bags that cross to or from that controller's belts are counted twice in the same way. Compare the times under `controllers`. A clock that's under about 3 s behind also makes all answers that much late.
- **A controller that restarts** with a bag in a beam. That bag can be lost, and its pieces enter without tags. So can any bag on a belt that ran on for over 2 m meanwhile.
- **A clock that's set back a long way,** such as an hour. A bag that's crossing between two belts just then can be lost and counted twice.
- **A tag that isn't a name,** or a blank line, gets its whole report refused. Its controller is stopped for as long as it resends that.
- **A replayed datagram** diverts its controller's acknowledgments to whoever sent it, even with `REPORT_KEY`.
- **A bunch that parts while reports are held up.** A belt's controller doesn't wait over 3 s for the belt that it feeds, whether that one's link is down or it's held up by another feeder. If a stop or a faster belt parts a bunch between the two just then, a bag of it can be lost or counted twice. That happened at 42 of 1,500 simulated stops of bunches and long bags.

### Belts and beams
- **A belt that slips so badly that its bags are lost** keeps its last verdict under `slip`, which may be `sound`.
- **An encoder that stops counting** gives no sign on its own belt. Its bags stay in transit, and appear again on the next.
- **An encoder as coarse as 100 mm a count** can lose a small bag on a sound belt.
- **A belt that's run backward over 1 m,** or on by over 100 m between two reports, can lose its bags and count them twice.
- **A beam that's stuck on `blocked`** is shown under `jams`. Bags that pass it can be lost, and enter again at the next beam.
- **A beam that's added to the layout, or moved downstream in it,** even by 10 mm, loses every bag on the stretch after it, and can show a false `starved` jam. Those bags appear again at the next beam.
- **A new jam can be listed under an old one,** with that one's place and time, if a neighboring beam is still `starved`.

### Bags that look as if they fell
- **A suitcase that turns,** so that its shadow is shorter, is lost and enters again without a tag.
- **A pile-up of three or more** can show a bag as lost that isn't.
- **A row of lookalikes that slips** by just its spacing. Each bag is given the name of the one behind it, as certain, and the first is shown as lost. An untagged bag appears at the back. A checkpoint that reads them puts that right.
- **A small bag that snags** until it's wholly beside another. It's shown as lost and the other stays certain, so look beside that one at its exit. A checkpoint only finds it by reading the small bag's tag.

### Bags that are taken off
- **A bag that's taken back off a stopped belt's first reader,** after its tag was read, is delivered as uncertain beside the next bag that's put there.
- **A bag that's lifted out of a jam at an exit's last beam** is delivered as uncertain.

### What a checkpoint can't settle
- **A tag that's sent within 50 mm after its shadow** counts as read in it, and can enter a bag too many.
- **Suitcases with the same tag** are taken for one another, so they're `misnamed` and delivered as uncertain.
- **A missing bag that had a wrong name.** If one of a pair that had bunched goes missing, and its tag is then read, the other becomes certain. But the missing one may have been going by a third bag's name, and it may be that third bag which has turned up. The beams can't tell, so the other's certain name can be wrong.
- **A shared shadow can leave a bag too many.** No bag is displaced or struck off there. So if the beams had a tag's suitcase under another name, or as an untagged bag, both go on. `entered` is then one too high, and the extra bag is delivered as uncertain, or is lost once the bunch parts. If it's only the names that were exchanged, the suitcase that's elsewhere appears without a tag. That happened at 5 of 25,000 simulated stops of bunches and long bags, with checkpoints that missed one tag in five.
- **A bag that's lifted out of a checkpoint's beam** after its tag was read is taken to have passed it. It's lost at the next beam, or delivered if there's none.
- **A tag that's missed** can't show that a shadow is shared. If the one that's read is a new bag's, or has no measured length, two suitcases can pass for that one. Bags whose journeys ended before checkpoints were added to this program have no measured length.

### What's kept
- **An earlier release** refuses the data once this one has written to it. This one reads theirs, so take a backup before you upgrade if you may want to go back.
- **A data file that's cut short** isn't refused. The server starts with what's left, and only its log says so.
- **A bag that's stranded** while 200,000 later ones go by is forgotten as soon as its journey ends.

### Long stretches
With closely spaced bags, a long stretch between beams can't tell one bag from the next. If one falls off, all behind it become uncertain and `bunched`, and it isn't shown as lost until the row ends. To avoid that, keep beams closer than 12.5 × (spacing − 150 mm), or on a belt that slips, 12.5 × (spacing − 350 mm). That's for bags of about 700 mm.

| Spacing, nose to nose | Beams can be this far apart | On a belt that slips up to 8% |
|-|-|-|
| 1 m | 10 m | 8 m |
| 1.5 m | 16 m | 14 m |
| 2 m | 22 m | 20 m |
| 3 m | 35 m | 33 m |

### Stops
With the exceptions below, a stop of any length loses no bag and invents none, even if the belt rolls back by under 1 m, or the stop parts a bunch that reaches from a beam onto the next belt. The bags that ride on are found by their shadows there. Where lengths can't say which those were, they all stay uncertain, and their names may be exchanged.

The first four exceptions don't need a stop, and apply to any bunch that's parted, as by a jam.
- A bag that's wholly hidden beside another is followed only where it's predicted to be, and is lost if the bunch parts just there. Three or more bags that were read in one shadow have only guessed lengths, so the same can happen to one of them. It can to one of two, if they jam there and one gets away to a faster belt or a diverter.
- If one bag of three sticks for under about 4 s and the others pass it, their shadow can go to the wrong ones, and a suitcase is counted twice. A bag that gets away from a jam is lost if the beam has been blocked for over 30 m by the time that it reaches the next.
- If two bags' lengths differ by about the tolerance, and they've slipped or changed places, one can take the other's shadow. The other is then lost, and an untagged bag appears.
- If a diverter takes only some of a bunch, which ones is guessed from their order.
- A bag over 2 m long can stand on a stopped belt while it blocks a running belt's beam. That looks like a jam, and after 30 m of it the bag can be lost.
- A bag is looked for one belt ahead, so a bunch that reaches from one beam right across the next belt isn't followed onto a third.
- If two bags of about the same length are both sought on a branch that stands still, either can take the other's shadow. One suitcase is then counted twice.
- If a feeder stops with a bag on the brink of a merge, nobody knows when that bag crossed. A shadow can then go to the wrong one of two bags of about the same length, and the other is lost or counted twice. That happens in about 1 of 1,800 simulated shifts of ten bags with many such stops, and in 1 of 200 if they come in bunches.

## What's proved, and what's only tested
[SPEC.md](SPEC.md) has three rules. The third is proved of a whole report. The first two are proved only of the single steps that they rest on, such as moving one belt or matching one shadow. That a report takes the right steps, and that a bag keeps anything but its number between them, is only tested.

All the proofs are about the server's numbered bags, and not the real suitcases. It isn't proved that a suitcase has just one number, that a `lost` bag is really missing, or that a `certain` name is right, and [Limits](#limits) has cases in which each of those is wrong. The proofs cover calls that return, and take the store's word for what its tables do. Parsing reports and showing the results to staff are only tested.

### Stopping a belt never makes its bags overdue
It's proved that a count which adds no travel makes no bag overdue and takes none off its belt, however much time has passed.

A stop can also hold back a bag that's expected on the next belt. It's proved that a bag which a belt carries onto the next is marked as perhaps still on its feeder, and that nothing gives up a marked bag as overdue. The mark lasts until the feeder has run far enough or is gone from the layout, or the bag is taken to have passed a beam. Likewise, if a bag is sought both ways, moving its belt never makes it overdue, delivers it or hands it on. Once its place on a branch is known, only that branch's travel or a new layout rules the branch out, and the step that gives up the search waits until every branch is ruled out. A checkpoint stands outside all of this, since a tag can move a bag whatever it was waiting for, or give it another's lost ending.

When a moving belt's bag is overdue, and where it's delivered or said to be lost, are only tested. So are rollbacks, the times of crossings, which bags are sought, and the marks of bags that leave a blocked beam or are hidden beside another.

### Bags that become one shadow are uncertain until there's evidence
It's proved that if two or more bags are due at a beam and could be in its shadow, by the windows and lengths in [NOTES.md](NOTES.md), they're all uncertain after the match. If a checkpoint's shadow has two tags, or two bags by the beams, those that the beams put in it on that belt are uncertain afterward too.

It's also proved when a doubt may end. A shadow only ends one between two bags if just one was expected, and the shadow fits its length and not the other's known length. If the other is short enough to hide there, it can't be on that belt. Moving, arriving on a belt, waiting for a feeder and riding on from a beam end no doubt. When a checkpoint shows where a bag is, the others that are riding a belt lose no rival but that one, and get the rivals that are passed on in its place.

It isn't proved that a bag has every rival that it should, or that evidence does end a doubt. The predictions, which rivals a checkpoint passes on, and matching afresh after a flicker, which takes back the first match's doubts, are only tested.

### Every bag that entered is counted as in transit, delivered or lost
This is proved of a whole report, with its crossings, flickers, searches and checkpoints, and of a change of layout. Each bag that was on one belt or among the ended journeys, or that enters, is afterward in just one of those places, so none is dropped, doubled or exchanged for another. The totals move with those bags, and a shift's deliveries and losses move with its own journeys and no others. A bag that's struck off is among the ended journeys, and leaves `entered`.

That a bag keeps its tag, which bags are struck off, and that `counts` shows the stored numbers, are only tested. A suitcase that the beams don't recognize gets a second number, and is in the totals twice unless that's struck off.

The rule is also checked on every save, which saves nothing if it's broken, or if a controller's reports would be taken back.

### Smaller things that are proved
- A report that's repeated, or isn't its controller's next, changes nothing.
- Starting a shift changes nothing that's stored but the shift, and leaves it with just the bags in transit. An ending that passes to another bag stays in its shift. That no count goes below 0 is only tested.
- The step that gives a checkpoint's shadow to its owner leaves that bag there and certain, with the tag and under its own number. Which bag a tag means, which shadows are a bag's own, and what becomes of a displaced bag, are only tested.
- A recount makes a belt's bags uncertain. A bag is also uncertain if it takes a shadow that fits it but begins too early, is put beside a bag that may have hidden it, or has come to an exit unseen when its search is given up.
- A beam shows a `blocked` jam just when it's blocked, and has been for over 3 m of travel. That only this begins such a jam, and when one ends, are only tested.
- The step that gives up bags as `no_room` gives up none while they could fit end to end, at 100 mm each. A bag is only `unaligned` if, by its estimate, it crossed before the counts that one of the two belts remembers.

`stet prove --list-claims` lists every claim as it's written.

### How the rest is tested
Everything else is only tested, including merges, diverters, slip, the ordering of reports, signatures, recovery from crashes and reading an earlier release's data. Run `stet prove --thorough` and `stet test --thorough --scripts` to check it all.

Simulated conveyors that know the truth take the tracking through random stops, rollbacks, jams, flickers, slip, merges and collisions, with and without checkpoints. At every shadow, src/identity.tests judges the names that were given. A wrong one fails the test, unless the truth shows that this bag met one of the coincidences that NOTES.md allows, as happens in about one troubled shift in a thousand. A drawn merge may only lose or double a bag if it meets the last limit under "Stops". A drawn stop may only leave a bag too many where the truth shows a wrong name in a shared shadow.

| These tests | Check |
|-|-|
| src/checkpoints.tests, src/lookalikes.tests | Worked cases of checkpoints, and that each certain bag in a drawn row of lookalikes is in its place |
| src/mishaps.tests | Checkpoints among bags that snag, fall off, change places or aren't read, and each shift's counts against a slow model |
| src/links.tests, src/outages.tests | Failing links and controllers, and that the answers are those of links that never fail |
| src/nonsense.tests | That reports which make no sense can still be applied and saved |
| src/main.tests | The real server on a simulated network and disk, through crashes and races |
| test/restart.py | The built server after a kill, and on data that an earlier release wrote |
| test/load.py | The built server with 2,000 belts, over a lossy link and with a kill halfway |
| slow/outage.py | A feeder's link that's cut in real time. It's run by hand |
