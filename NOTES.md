# Notes
README.md explains the words that are used here, and has the limits that are named.

## Rules that must always hold
1. Stopping a belt never makes its bags overdue or lost, and never counts a bag twice, even if it rolls
   back by under 1 m. Its limits are those under "Stops", "A bunch that parts while reports are held
   up" and "A shared shadow can leave a bag too many".
2. Bags that shared a shadow are uncertain, whatever tags were read in it, until there's evidence to
   separate them. Its limits are "A small bag that snags", "A row of lookalikes that slips" and "A tag
   that's missed". With "Long stretches", bags are also uncertain that never shared one.
3. Every bag that entered and wasn't struck off is counted as in transit, delivered or lost, and as
   just one of them: while it's sought both ways, however often it's found or displaced, and after
   a crash. So `entered` is `in_transit` + `delivered` + `lost` in every row of counts, a shift's
   included, and no field is below 0.
4. A bag isn't named with certainty when its shadow could be another bag's, going by where
   bags were predicted and how long they are, unless a checkpoint's read has settled that.
5. A datagram that's lost, repeated or overtaken changes nothing, if it gets through within the wait.
   Its limits are "A link that's down for over 60 s", "A clock that's far off", "A controller that
   restarts", "A replayed datagram" and "A bunch that parts while reports are held up".
6. What was acknowledged to a controller survives a crash, and is never applied twice. Its limit is "A
   data file that's cut short".
7. A bag whose tag a checkpoint reads, in a shadow of its own, is then there and certain, under the
   number that it entered with, unless that one was delivered as certain or has been forgotten.
   Rule 1 outranks this, in the two cases under "Checkpoints" that begin "For rule 1". Its limit is
   "Suitcases with the same tag".
8. Once `new_shift` has been answered with its row, the new shift survives a crash.
9. Starting a shift changes no answer but that of `counts` and of the next `new_shift`.
10. A checkpoint's read never makes a bag certain while another suitcase that it shared a shadow with
    could still be that bag. Its limits are those of rule 2, and "A missing bag that had a wrong name".
11. No `blocked` jam begins at a beam that's clear.

## Other rules

### Shadows
- A shadow under 100 mm is ignored.
- A beam that's blocked again within less than 50 mm of its belt's travel has one shadow, from the
  first block to the last clear. So two bags that are closer than that share a shadow.
- A shadow is matched as its beam clears, and matched afresh if that was a flicker. A bag that has gone
  on to a diverter or another belt by then keeps its match. The shadow's incidents, and any stranger,
  only show once the belt has run those 50 mm, unless the stranger is long enough to be leaving the belt.
- A bag is expected within 150 mm of its prediction, and may be later by 8% of the way from its last
  beam. Its shadow may differ from its first by 60 mm plus 8%.
- A bag can take a shadow outside that window, and then becomes uncertain. It takes an early one if it
  could still lie inside it, and one that's up to 2 m late if punctual bags don't explain it. After 2 m
  it's lost, or after 30 m more if the beam is blocked.
- If a shadow fits two bags, and one may still be on a stopped feeder or is sought both ways, it goes
  to the other. Both become uncertain.
- A shadow that nobody expected enters as a bag without a tag, unless a checkpoint reads one in it. So
  a lost bag that turns up again is counted once as lost and once as untagged, until a checkpoint reads it.
- A tag that's read again in a later shadow is a new bag, except at a checkpoint.

### Doubt
- The evidence to separate two bags is a shadow of its own, whose length fits one bag and not the
  other, or in which a checkpoint reads its tag. Order isn't evidence, since bunched bags can change
  places. So without a checkpoint, two bags of the same length are delivered as uncertain.
- Some bags are uncertain for good, which means until a checkpoint's read settles it. They're those whose
  tags entered in one shadow, those with over eight rivals, and those on a belt that's recounted. That
  happens at its controller's new run, or when its count jumps over 100 m on or 1 m back.
- A bag that's predicted to be wholly hidden beside another goes on as uncertain, and can be delivered
  without a shadow of its own. If it may have stayed on a stopped belt instead, it's in transit until after
  the restart, and the other stays uncertain meanwhile, even on later belts. If it doesn't come then,
  it's wherever the other is, or lost if it has become certain.
- Beams can be fooled. A lookalike in a missing bag's exact place takes its name, and a chance match
  of lengths after a pile-up can make a bag certain too soon. So can a shadow that's cut short as a
  bag is lifted off. If a missing bag was supposed to be hidden, its `last_beam` may be a guess.

### Movement
- A bag moves with the belt under its middle, and a diverter takes it if it's diverting as that passes.
- A bag is sought both ways if a diverter moves while its middle could be there, by the window above, or
  if it went straight on and a rollback brings it to the diverter again while that's diverting. It belongs
  to the way whose next beam shows it. That alone doesn't make it uncertain, but a recount of any way does.
- Once each way's belt has run far enough without showing it, it's lost once, on the way that its
  prediction favored. If the straight way is an exit with no more beams, it's delivered there as
  uncertain instead.
- A bag in a blocked beam is shown there until its shadow ends, or until the next beam, on that belt or
  the next, shows that it has ridden on. It then keeps its number and tag, and it's `bunched` with those
  that it left. If it left two or more, and one could pass for it or hide beside it, it's uncertain for good.
  From a jam, that takes a shadow that no punctual bag explains. If the jam had two or more bags, any of
  them may have got away since it began, even if it's over by then, and is sought both ways at a diverter
  that has moved meanwhile.
- The shadows and tags of bags that a rollback of under 1 m takes back through a beam are ignored. A bag
  that comes on meanwhile is expected by where the belt really stood. Until the rollback is made up,
  `nose_mm` and `due_in_mm` show every bag as it will be then.
- A bag is delivered when its belt has carried it from the last beam to the end of an exit, and
  no diverter could still take it.
- A lost bag's `why` is `overdue`; `unaligned`, if it crossed at a time from before either belt's
  counts begin; `no_room`, if its belt had over 500 bags, and more than one for each 100 mm; or
  `belt_removed`, if the layout no longer has its belt.

### Slip and jams
- A stretch is slipping if the median of its last 21 bags is 2% late. It takes five bags, and two
  beams at least 1 m apart on the same belt.
- A beam is jammed once it's blocked for over 3 m of travel, or three certain bags in a row miss it.
  Neighboring jammed beams are one jam, which began at the furthest downstream. Jams that meet take
  the oldest one's number and time.
- A `blocked` beam is free as it clears if its belt is standing. Otherwise that waits until the belt
  stops or has run 50 mm, in case it's a flicker.

### Checkpoints
- The beams match a shadow first, with their incidents, and then its tags take effect. So a late
  bag that's read is `late` and then `separated`, and one that the match made uncertain isn't
  `misnamed`. A shadow with a tag never `appeared`.
- A tag is ignored if it's sent outside a shadow and the 50 mm after it, or if its belt is recounted
  while the beam is blocked.
- A shadow's bags by the beams include any that's taken to be hidden in it. It may belong to those, and
  then to any of their rivals, or any bag up to 2 m late, that's short enough. If the latest bag with a
  tag was delivered as certain, one of those that already has the tag comes before an untagged one.
- When a bag is read in a shadow of its own, each bag that might have been it may be another instead.
  Which other goes by where the read bag came from:
  - **In place,** where the beams had it: any other that it had bunched with. So after A with B, and
    B with C, reading B leaves A and C uncertain until one of them is read or their lengths separate them.
  - **Turned up,** if it displaces none, and it was lost, or it or its partner was only supposed to be
    hidden: the same.
  - **Renumbered,** if it was lost, and strikes off an untagged bag that has entered since: any other
    that either of the two had bunched with.
  - **Exchanged** with a displaced bag, which takes its place or its ending: that bag.
  - **From elsewhere,** in any other case: a suitcase that it left behind. Only their own tags or
    lengths can then make them certain. The same goes for a bag that a tag brings to a shared shadow,
    unless it was due there or lost.
- A shadow's owner is measured afresh if it had no measured length, or was moved to a shadow that's too
  short for it.
- Certain bags that come to share a shadow by their tags are `bunched`, or `stretched` if there's only
  one. If it has several untagged bags, those that take its tags are uncertain for good.
- A bag that's moved by its tag adds nothing to the slip of the stretch before the checkpoint, and nor
  does the one that it displaces.
- For rule 1, a tag doesn't call back a bag that has ridden on from its shadow, or that a checkpoint
  has since read in a later one.
- For rule 1, a bag that's waited for, and may be hidden beside a shadow's owner, stays uncertain.
- A long bag that's drawn out of a stopped belt's checkpoint is named when the next belt's beam clears,
  without waiting for the 50 mm.

### Reports
- A report waits until the other controllers have reported up to its time. It doesn't wait for one
  that has been silent for 3 s, and those 3 s start again if its own is heard after a gap of 1.5 s.
  Nor does it wait once such waits have set its controller back by 10 s.
- The 60 s wait for a controller whose belts send it bags, directly or by way of others, is for that one's
  next report, whether or not later ones come. It ends once the waiting one is set back by 60 s. Reports
  are taken whole, so a controller that waits holds up every one that any of its belts feeds.
- A controller that has got 3 s ahead of another doesn't wait for that one until the gap closes. One
  that stays set back by 3 s or more for a minute, without gaining, stops waiting until it has caught up.
- A report that's over a minute ahead of the server's clock is refused.

### Shifts and history
- A delivery or a loss belongs to the shift in which the server applied it, whatever the report's time.
  So reports that are held up over a handover count for the new shift.
- An ending stays in its shift when it passes to a displaced bag. If that's an earlier shift, the
  displaced bag leaves the current one's `entered`, as the tag's bag joins it.
- Taking back an earlier shift's ending lowers `lost` or `delivered` in `counts all` alone.
- The 200,000 ended journeys that entered last are kept, and the latest 100,000 incidents and 10,000
  ended jams. Totals are kept forever.
