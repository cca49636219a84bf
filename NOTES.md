# Notes

## Open questions
SPEC.md is a brief, so these were decided here. The owner may want them otherwise.

- **What do the controllers send?** No wire format was given, so README.md defines one. It asks
  controllers to number their reports, resend them until acknowledged, and keep their clocks in step.
- **What is evidence to separate two bags?** A shadow of its own, whose length fits one bag and not
  the other. Order isn't evidence, since bunched bags can change places. So two bags of the same
  length stay uncertain to the end, and are counted as delivered but uncertain.
- **Is a shadow that nobody expected a bag?** Yes. It enters as a bag without a tag. A lost bag is
  never revived, so one that turns up again is counted once as lost and once more as untagged.

## Rules that must always hold
1. Stopping a belt never makes its bags overdue.
2. When two bags become one shadow, both are uncertain until there is evidence to separate them.
3. Every bag that entered is counted as in transit, delivered or lost, and as just one of them.
4. A bag isn't named with certainty when its shadow could be another bag's.
5. A datagram that's lost, repeated or overtaken changes nothing, once it has been sent again.
6. What was acknowledged to a controller survives a crash, and is never applied twice.
