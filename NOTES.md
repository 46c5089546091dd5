# Notes

## Rules that must always hold
1. If I follow the order, no live version ever calls a version that it doesn't support, even while
   the old and new copies of a service are both running.
2. The order upgrades one service at a time, only to releases that I listed, and leaves every
   service at its target.
3. I'm never told that there's no safe order when there's one that runs every required release, and
   none that I said to avoid.
4. The services that I'm told are stuck really are, none is blamed that has no part in it, and I'm
   never shown a cycle that isn't one.
5. If I build the bridge releases as described, the rollout goes through, and I'm not asked for one
   that could be left out. If I edit my file just as the advice says, keeping my marks, it's
   accepted, and has a safe order.
6. A line that the tool can't understand is refused with its number, and never skipped. If I
   misspell the first word of one line in a good file, the refusal names that line.
7. If one release in my rollout calls a service, I never get an order or advice while another
   release of the same service in that rollout says nothing about that call.
8. Every order that I'm given, with bridges or without, runs each required release, and none that I
   said to avoid. A required release is a marked one that's strictly between current and target.
9. The advice asks for no support that a safe order can do without. I'm not told to add a version to
   a listed release's range if the same bridges, whatever they then call, and the other widenings
   allow an order without it. A bridge isn't asked to call a version if the rest of the advice
   allows an order without it. Only the bound on trimming that README.md states may limit this rule.

## Other rules

### Reading the file and the options
- Lines end with LF or CR LF. A lone CR is refused, and so is a comment that goes on after any other
  character that an editor may show as a line break, such as a form feed or U+2028.
- Names are case-sensitive, and have only ASCII letters, digits and `- _ . /`. Versions have no `v`
  in front and no pre-release tag. Only `required`, in lower case, may follow a release's version.
- Releases may be listed in any order. Those below the current version or above the target are
  checked for mistakes, and otherwise ignored, even if one would serve as a bridge.
- A file is refused if it has no services, has a target below its current version, calls an unlisted
  service, or lists a service, a release or a release's call twice. A `none` line counts as a call
  for both of those, and `none` has to stand alone.
- Only the first mistake that's found is reported. If a call names an unlisted service, and some
  line begins with an unknown word, the first such line is reported in its place, since it may be a
  misspelled heading.
- A left-out call is only reported if the file has no other mistake. The refusal gives the first
  `release` line in the file that lacks one, and of the services that it lacks, the first listed.
- The argument after `--avoid` is its value even if it begins with a dash, as a service's name may.

### Saying why there's no order
- Unsupported calls at the start or the end are all that's reported, even if an upgrade would mend
  those at the start. Required releases that can never run come by service, and then oldest first.
- A stuck group is shown once, at the standstill that it reaches among the listed releases if all
  other services are left aside. A service's "can't go to" lines end at its next required release.
- If the waits in those lines form no cycle, the `Blocked:` line names the first service whose
  required release waits for one that's at its target. A wait for its own copies counts as a cycle.
- In a file with no required release, every bridge has a cycle shown. In any file, a bridge may
  break cycles that aren't shown.

### Where a bridge goes
- A bridge goes to a caller where that works, since a caller can widen its own ranges, and next to
  the service that's stuck with the most neighbors. Otherwise it goes to the service that's called.
  In a cycle, a caller comes first even if its own copies or a service outside the cycle reject it.
  With no required release, a caller that's outside the cycle isn't considered.
- If a stretch is stuck at two points, its one bridge spans both.
- If a required release needs a version that its callee doesn't list, the callee's bridge goes
  between the releases where that version belongs, if its range admits one there. It stays in
  another stretch only if it's needed there. If required releases ask for different places in one
  stretch, it goes where the most do, and the others are widened.

### A bridge's number and calls
- A bridge's number is the next patch, unless more of its callers already admit another. The next
  patch after 1.4 is 1.4.1, and after 1.4.1.7 it's 1.4.1.8. If that isn't below the next release,
  the bridge gets more numbers, as in 1.4.0.1.
- A bridge's place is chosen as if avoided releases weren't listed. If its number would be an
  avoided one, it's chosen again in the same way among those that aren't, and the order and ranges
  are those for the new number.
- A bridge's ranges list just the versions that are live beside it in the order that's printed.
  After them comes a `none` line for each other service that some release in its service's rollout
  calls, avoided or not, in the order in which the file lists those services.
