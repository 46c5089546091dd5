# Notes

## Open questions about the spec
- **May an order move a service backward for a while?** The spec speaks only of upgrades, so no.
  "No safe order" means that there is none made of upgrades, and a target below the current version
  is refused.
- **May an upgrade skip a listed release?** Yes, since the spec treats a stop as something that an
  order may take. A release that has to run for another reason, such as a data migration, needs a
  rollout of its own.
- **What if today's versions are already unsupported?** Every state has to be supported, so the tool
  names the unsupported calls and gives no order, even if an upgrade would mend them.

## Rules that must always hold
1. If I follow the order, no live version ever calls a version that it doesn't support, even while
   the old and new copies of a service are both running.
2. The order upgrades one service at a time, only to releases that I listed, and leaves every
   service at its target.
3. I'm never told that there's no safe order when there is one.
4. The services that I'm told are stuck really are, and none is blamed that has no part in it.
5. If I build the bridge releases as described, the rollout goes through, and I'm not asked for one
   that could be left out.
6. A line that the tool can't understand is refused with its number, and never skipped.

## Other rules
