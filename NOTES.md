# Notes

## Open questions about the spec
- **Is an extra bridge better than widening a required release?** Say that web 2 is required and
  needs api 2.5, api 2 is required too, and api needs a bridge between 1 and 2 for another cycle.
  The advice is that one bridge, and to widen web 2 for it. A second bridge, api 2.5, would spare
  the widening. For now, no bridge is added just for that.

## Rules that must always hold
1. If I follow the order, no live version ever calls a version that it doesn't support, even while
   the old and new copies of a service are both running.
2. The order upgrades one service at a time, only to releases that I listed, and leaves every
   service at its target.
3. I'm never told that there's no safe order when there's one that runs every required release, and
   none that I said to avoid.
4. The services that I'm told are stuck really are, and none is blamed that has no part in it.
5. If I build the bridge releases as described, the rollout goes through, and I'm not asked for one
   that could be left out. If I edit my file just as the advice says, keeping my marks, it's
   accepted, and has a safe order.
6. A line that the tool can't understand is refused with its number, and never skipped.
7. If one release in my rollout calls a service, I never get an order or advice while another
   release of the same service in that rollout says nothing about that call.
8. If I misspell the first word of one line in a good file, the refusal names that line.
9. No order that I'm given, with bridges or without, takes a service past a required release without
   running it. A required release is a marked one that's strictly between current and target.
10. I'm never shown a cycle that isn't one.
11. No order that I'm given, with bridges or without, runs a release that I said to avoid.
12. I'm not told to add a version to a listed release's range if the same bridges, whatever they
    then call, and the other widenings allow a safe order without it.
13. A bridge isn't asked to call a version if the rest of the advice allows a safe order without it.
    Only the bound on trimming that README.md states may limit this rule and rule 12.

## Other rules
- An order never moves a service backward or past its target, and a target below the current version
  is refused. So a bridge is asked for even if a listed release above the target would serve as one.
- An upgrade may skip a listed release, unless it's required. Only the word `required`, in lower
  case, may follow a release's version.
- If today's versions are unsupported, there's no order, even if an upgrade would mend them.
- A required release can never run if it doesn't admit its own version, or has an unsupported call
  to or from a service that isn't being upgraded. Every such release is reported, by service and
  then oldest first, with no advice. An unsupported start or end is reported in their place.
- Releases may be listed in any order. Those below the current version or above the target are
  checked for mistakes, and otherwise ignored.
- A file is refused if it has no services, calls an unlisted one, or lists a service, a release or a
  release's call twice. A `none` line counts as a call for both of those, and `none` has to stand
  alone. Only the first mistake that's found is reported.
- If a call names an unlisted service, and some line may be a misspelled heading, the first such
  line is reported in its place. Any line that begins with an unknown word may be one.
- A left-out call is only reported if the file has no other mistake. The refusal gives the first
  `release` line in the file that lacks one, and of the services that it lacks, the first listed.
- Lines end with LF or CR LF. A lone CR is refused, and so is a comment that goes on after any other
  character that an editor may show as a line break, such as a form feed or U+2028.
- Names are case-sensitive, and have only ASCII letters, digits and `- _ . /`. Versions have no `v`
  in front and no pre-release tag.
- The same file always gives the same answer. It needn't have the fewest upgrades or bridges.
- A stuck group is shown once, where it comes to a stop among the listed releases if all other
  services are left aside. README.md's rule for choosing the stop only applies if the first stop
  has no cycle. A service's "can't go to" lines end at its next required release.
- If the waits in those lines form no cycle, a `Blocked:` line names the first service whose
  required release waits for one that's at its target. A wait for its own copies counts as a cycle.
- In a file with no required release, every bridge has a cycle shown. In any file, a bridge may
  break cycles that aren't shown.
- Required releases cut a service's rollout into stretches, and each stretch gets at most one
  bridge. If it's stuck at two points, that bridge spans both. A service's come oldest first.
- A bridge has no mark, and never replaces a required release or lets its service skip one.
- A bridge goes to a caller where that works, since a caller can widen its own ranges, and next to
  the service that's stuck with the most neighbors. Otherwise it goes to the service that's called.
  In a cycle, a caller comes first even if its own copies or a service outside the cycle reject it.
  With no required release, a caller that's outside the cycle isn't considered.
- A bridge is numbered between two listed releases: the next patch, unless more of its callers
  already admit another number. It's taken to call every service that either of those two calls.
- The next patch after 1.4 is 1.4.1, and after 1.4.1.7 it's 1.4.1.8. If that isn't below the next
  release, the bridge gets more numbers, as in 1.4.0.1.
- A bridge's place is chosen as if avoided releases weren't listed. So is the rest of the advice,
  unless a bridge would get an avoided number. It then gets the next patch that isn't avoided,
  unless more of its callers admit another such number, and the order and ranges are those for that
  number.
- If a required release needs a version that its callee doesn't list, the callee's bridge goes
  between the releases where that version belongs, if its range admits one there. It stays in
  another stretch only if it's needed there. If required releases ask for different places in one
  stretch, it goes where the most do, and the others are widened.
- If one range is widened for several bridges, each bridge's advice adds its own number to the range
  that the earlier advice left.
- A bridge's ranges list just the versions that are live beside it in the order that's printed.
- After its ranges, a bridge's listing has a `none` line for each other service that some release in
  its service's rollout calls, avoided or not, in the order in which the file lists those services.
- The argument after `--avoid` is its value even if it begins with a dash, as a service's name may.
