# Notes

## Open questions
- Should a bag become certain when the other of its pair had gone missing, and is then read? The beams
  can't tell that from a pair in which the missing one had taken a third bag's name, and that third bag
  turns up. For now it does, as it always has, except as under "Checkpoints" below. Never doing so would
  close that gap in rule 10, and leave more bags uncertain.

## Rules that must always hold
The limits that these name are under "Limits" in README.md.
1. Stopping a belt never makes its bags overdue or lost, and never counts a bag twice, even if it rolls
   back by under 1 m. Its limits are those under "Stops", "A bunch that parts while reports are held
   up" and "A shared shadow can leave a bag too many".
2. Bags that shared a shadow are uncertain until there's evidence to separate them. Its limits are "A
   small bag that snags" and "A row of lookalikes that slips". With "Long stretches", bags are also
   uncertain that never shared one. They're uncertain afterward whatever tags were read in it, within
   the limit "A tag that's missed".
3. Every bag that entered and wasn't struck off is counted as in transit, delivered or lost, and as
   just one of them: while it's looked for both ways, however often it's found or displaced, and after
   a crash. So `entered` is `in_transit` + `delivered` + `lost` in every row of counts, a shift's
   included, and no field is below 0.
4. A bag isn't named with certainty when its shadow could be another bag's, going by where
   bags were predicted and how long they are, unless a checkpoint's read has settled that.
5. A datagram that's lost, repeated or overtaken changes nothing, if it gets through within the wait.
   Its limits are "A link that's down for over 60 s", "A clock that's far off", "A controller that
   restarts", "A replayed datagram" and "A bunch that parts while reports are held up".
6. What was acknowledged to a controller survives a crash, and is never applied twice. Its limit is "A
   data file that's cut short".
7. A bag whose tag a checkpoint reads, in a shadow of its own, is then there and certain, under the
   number that it entered with, unless that one was delivered as certain or has been forgotten.
   Rule 1 outranks this, in the two cases under "Checkpoints" that begin "For rule 1". Its limit is
   "Suitcases with the same tag".
8. Once `new_shift` has been answered with its row, the new shift survives a crash.
9. Starting a shift changes no answer but that of `counts` and of the next `new_shift`.
10. A checkpoint's read never makes a bag certain while another suitcase that it shared a shadow with
    could still be that bag. Its limits are those of rule 2, and the open question above.
11. No `blocked` jam begins at a beam that's clear.

## Other rules
- Controllers use the wire format in README.md. They number their reports, resend them until
  they're acknowledged, and keep their clocks in step.
- The evidence to separate two bags is a shadow of its own, whose length fits one bag and not the
  other, or in which a checkpoint reads its tag. Order isn't evidence, since bunched bags can change
  places. So without a checkpoint, two bags of the same length are delivered as uncertain.
- A shadow that nobody expected enters as a bag without a tag, unless a checkpoint reads one in it. A
  lost bag that turns up again is counted once as lost and once more as untagged, until a checkpoint
  reads it.
- A bag that may be wholly hidden beside another isn't lost if it was predicted to be there: it goes
  on as uncertain, and can be counted as delivered without a shadow of its own. Otherwise it's lost,
  since beams can't tell it from one that fell off.
- A bag is expected within 150 mm of its prediction, and may be later by 8% of the way from its last
  beam. Its shadow may differ from its first by 60 mm plus 8%.
- A shadow that begins earlier than that is matched if the bag could still lie inside it, and the
  bag becomes uncertain.
- A bag that's up to 2 m later than expected is matched only to a shadow that punctual bags don't
  explain, and becomes uncertain. After 2 m it's lost, or after 30 m more if the beam is blocked.
- Beams can be fooled. A lookalike in a missing bag's exact place takes its name, and a chance match
  of lengths after a pile-up can make a bag certain too soon. So can a shadow that's cut short as a
  bag is lifted off. If a missing bag was supposed to be hidden, its `last_beam` may be a guess.
- A beam or reader that's blocked again within less than 50 mm of its belt's travel has one shadow,
  from the first block to the last clear. So two bags that are closer than that share a shadow.
- A shadow is matched as its beam clears, and matched afresh if that was a flicker. Its incidents,
  and any stranger, only show once the belt has run those 50 mm, unless the stranger is long enough
  to be leaving the belt. A bag that has gone on to a diverter or another belt by then keeps its match.
- A shadow under 100 mm is ignored.
- Tags that enter in one shadow stay uncertain for good. So does a bag with over eight rivals. Here
  and below, "for good" means until a checkpoint's read settles it.
- A tag that's read again in a later shadow is a new bag, except at a checkpoint.
- A bag moves with the belt under its middle, and a diverter takes it if it's diverting as that
  passes. If the diverter moves while the middle could be at it, by the window above, the bag is
  looked for both ways. It belongs to the way whose next beam shows it, and that alone doesn't make
  it uncertain. Meanwhile it's in transit, and listed on the diverter's belt.
- A bag that went straight on is also looked for both ways if a rollback brings it to the diverter
  again while that's diverting.
- If neither way shows such a bag, it's lost once, on the way that its prediction favored. If the
  straight way is an exit with no more beams, it's delivered there as uncertain instead. Either
  waits until each way's belt has run far enough. A recount of any of them makes the bag uncertain.
- A bag in a blocked beam is shown on that belt until its shadow ends, or until the next beam, on
  that belt or the next, shows that it has ridden on. It then keeps its number and tag, and it's `bunched` with
  those that it left in the beam. If it left two or more, and one could pass for it or hide beside
  it, it stays uncertain for good.
- If a shadow fits two bags, and one may still be on a stopped feeder or is looked for both ways,
  it goes to the other. Both become uncertain.
- A bag in a jam is only taken to have ridden on by a shadow that no punctual bag explains. If the jam
  had two or more, any of them may have got away since it began, even if it's over by the time that
  shadow comes. They're looked for both ways at a diverter that has moved meanwhile.
- A hidden bag that may have stayed on a stopped belt is in transit until after the restart. If it
  doesn't come then, it's wherever the bag that hid it is, or lost if it has become certain. A bag
  that goes on to another belt while one that it may hide is waited for stays uncertain.
- A bag is delivered when its belt has carried it from the last beam to the end of an exit, and
  no diverter could still take it.
- A lost bag's `why` is `overdue`; `unaligned`, if it crossed at a time from before either belt's
  counts begin; `no_room`, if its belt had over 500 bags, and more than one for each 100 mm; or
  `belt_removed`, if the layout no longer has its belt.
- A bag that has already gone by a beam when that's added to the layout, or moved downstream in it, is
  lost there, and appears at the next.
- A new run makes the bags on that controller's belts uncertain for good. So does a count that jumps
  over 100 m on or 1 m back. Either can also lose them, if their belt really moved.
- The shadows and tags of bags that a smaller rollback takes back through a beam are ignored. A bag
  that comes on meanwhile is expected by where the belt really stood. Until the rollback is made up,
  `nose_mm` and `due_in_mm` show every bag as it will be then.
- A stretch is slipping if the median of its last 21 bags is 2% late. It takes five bags, and two
  beams at least 1 m apart on the same belt. Slip so bad that bags are lost there isn't measured, so
  the last verdict stays.
- A beam is jammed once it's blocked for over 3 m of travel, or three certain bags in a row miss it.
  Neighboring jammed beams are one jam, which began at the furthest downstream. Jams that meet take
  the oldest one's number and time.
- A `blocked` beam is free as it clears if its belt is standing. Otherwise that waits until the belt
  stops or has run 50 mm, in case it's a flicker.
- A report waits until the other controllers have reported up to its time. It doesn't wait for one
  that has been silent for 3 s, and those 3 s start again if its own is heard after a gap of 1.5 s.
  Nor does it wait once such waits have set its controller back by 10 s.
- It waits longer for a feeder, which is a controller whose belts send bags to its own controller's,
  directly or by way of others. If a feeder's next report doesn't come, whether or not later ones do,
  it waits until it's set back by 60 s. A controller's reports are taken whole, so one that waits
  holds up every controller that any of its belts feeds.
- A controller that has got 3 s ahead of another doesn't wait for that one until the gap closes. One
  that stays set back by 3 s or more for a minute, without gaining, stops waiting until it has caught
  up. So only a clock that's under about 3 s behind delays the others for good, by that much.
- A report that's over a minute ahead of the server's clock is refused.
- The 200,000 ended journeys that entered last are kept, and the latest 100,000 incidents and 10,000
  ended jams. Totals are kept forever.

### Checkpoints
README.md says which bag a tag means, and what a shadow of its own or a shared one does.
- The beams match a shadow first, with their usual incidents, and then its tags take effect. So a late
  bag that's read is `late` and then `separated`, and one that the match made uncertain isn't
  `misnamed`. A shadow with a tag never `appeared`.
- A bag that's taken to be hidden in a shadow counts as one of its bags by the beams.
- A shadow may belong to the bags that the beams put in it, and then to any of their rivals, or any bag
  up to 2 m late, that's short enough. If the latest bag with a tag was delivered as certain, one of
  those that already has the tag comes before an untagged one.
- When a bag is read alone where the beams had it, each bag that might have been it may instead be any
  other that it had bunched with. So after A with B, and B with C, reading B leaves A and C uncertain
  until one of them is read or their lengths separate them. The same goes for a lost bag that's found,
  unless it displaces a tagged bag, or an untagged one that entered before it was lost. It also goes
  for a bag that displaces none, if it or its partner was only supposed to be hidden.
- When a tag moves any other bag, those that might have been it may instead be the bag that it
  displaces. If it displaces none, only their own tags or lengths can make them certain.
- A shadow's owner is measured afresh if it had no measured length, or was moved to a shadow that's too
  short for it.
- Certain bags that come to share a shadow by their tags are `bunched`, or `stretched` if there's only
  one. If it has several untagged bags, those that take its tags are uncertain for good.
- A bag that's moved by its tag adds nothing to the slip of the stretch before the checkpoint, and nor
  does the one that it displaces.
- A tag is ignored if it's sent outside a shadow and the 50 mm after it, or if its belt is recounted
  while the beam is blocked.
- For rule 1, a tag doesn't call back a bag that has ridden on from its shadow, or that a checkpoint
  has since read in a later one.
- For rule 1, a bag that's waited for, and may be hidden beside a shadow's owner, stays uncertain.
- A long bag that's drawn out of a stopped belt's checkpoint is named when the next belt's beam clears,
  without waiting for the 50 mm.

### Shifts
- A delivery or a loss belongs to the shift in which the server applied it, whatever the report's time.
  So reports that are held up over a handover count for the new shift.
- An ending stays in its shift when it passes to a displaced bag. If that's an earlier shift, the
  displaced bag leaves the current one's `entered`, as the tag's bag joins it.
- Taking back an earlier shift's ending lowers `lost` or `delivered` in `counts all` alone.
