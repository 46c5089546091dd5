# rollout

`rollout` is a command for release engineers who have to upgrade a group of services that depend on
one another. You list each service's releases, and the versions of other services that each release
works with. It prints an order of upgrades in which every mix of versions along the way is
supported, including the time when old and new copies of a service are both live.

If there's no such order, it shows which services wait for each other. It then says what a *bridge
release*, an extra version that works with both old and new neighbors, would have to support.

## Planning a rollout

This file is examples/shop.rollout:

    # api has to stop at 2.5, its only release that works with both versions of db.

    service web from 1.8 to 2.0
      release 1.8
        calls api 2.x
      release 2.0
        calls api >=2.5 <4

    service api from 2.3 to 3.0
      release 2.3
        calls db 14.x
        calls auth 5.x
      release 2.4
        calls db 14.x
        calls auth 5.x
      release 2.5
        calls db 14.x || 15.x
        calls auth 5.x
      release 3.0
        calls db 15.x
        calls auth >=5.1

    service db from 14.9 to 15.2
      release 14.9
      release 15.2

    service auth at 5.1
      release 5.1

Build the command, and then give it the file's name, or `-` to read standard input:

    $ stet build -o tmp/rollout
    $ tmp/rollout examples/shop.rollout
    Safe order, 4 upgrades:
      1.  api  2.3 -> 2.5    (intermediate stop)
      2.  web  1.8 -> 2.0
      3.  db   14.9 -> 15.2
      4.  api  2.5 -> 3.0

The command exits with 0 if there's a safe order, 1 if there's none, 2 for bad input, and 3 if its
output was lost.

**A call that's missing from all of a service's releases can't be noticed.** Nor can one that has a
range in none of those from its current one to its target. The service is then taken not to make
that call, and the order may break it.

## The file

A file has three kinds of line, and anything after a `#` is a comment:

    service api from 2.3 to 3.0   # its current version and its target
      release 2.3                 # list both of those, and any releases in between
        calls db 14.x             # what this release works with in each service that it calls
        calls api >=2 <4          # copies that talk to each other call their own service
      release 3.0
        calls db none             # this release doesn't call db
        calls api >=2.3

    service db at 14.9            # a service that isn't being upgraded
      release 14.9

Indentation is optional. **A release inherits nothing.** If any of a service's releases from its
current one to its target gives a range for a service, its own included, then each of them needs a
`calls` line for that service, with a range or `none`. Otherwise the file is refused. A `none` line
obliges no other release, and nor does a release below the current one or above the target.

A version is numbers joined by dots, and 2, 2.0 and 2.0.0 are the same one.

| Range | Admits |
|-|-|
| `1.4` or `=1.4` | just 1.4, and not 1.4.1 |
| `1.x`, `1.4.x` | any version that begins that way |
| `>=1.2 <3` | what meets all the bounds. There are also `>` and `<=`, and `<=2` excludes 2.1 |
| `1.x \|\| 3.x` | either |
| `*` | anything |

## When there's no safe order

The services in examples/stuck.rollout have none:

    # orders and billing change their protocol together, so neither can go first.

    service web from 7.0 to 7.1
      release 7.0
        calls orders >=1 <3
      release 7.1
        calls orders 2.x

    service orders from 1.4.0 to 2.0.0
      release 1.4.0
        calls billing 3.x
      release 2.0.0
        calls billing 4.x

    service billing from 3.2 to 4.0
      release 3.2
      release 4.0

The report shows the cycle, the bridge that would break it, and the order to follow once that's
built:

    $ tmp/rollout examples/stuck.rollout
    No safe order exists among the listed releases.

    Cycle: orders -> billing -> orders (each waits for the next)
      Upgrades come to a stop at orders 1.4.0, billing 3.2:
        orders can't go to 2.0.0, because orders 2.0.0 needs billing 4.x, not 3.2
        billing can't go to 4.0, because orders 1.4.0 needs billing 3.x, not 4.0

    Bridge release needed: orders 1.4.1 (between 1.4.0 and 2.0.0)
      It has to be able to call billing 3.2, billing 4.0.
      It has to serve web 7.0.
      List it in the file as:
        release 1.4.1
          calls billing 3.2 || 4.0

    Once that bridge exists, this order is safe:
      1.  orders   1.4.0 -> 1.4.1  (bridge)
      2.  billing  3.2 -> 4.0
      3.  orders   1.4.1 -> 2.0.0
      4.  web      7.0 -> 7.1

If a caller's range doesn't admit the bridge, the advice prefers another order, an extra stop, or
wider ranges on a bridge. If none of those is enough, it says how to *widen* the caller's range, by
adding the bridge's number to it. Do that only once the bridge really serves that caller. A range
that's widened for several bridges gains them one at a time, so follow the advice from the top.

The advice is trimmed, so that a bridge is asked to call only the versions that no order can do
without, given the rest of the advice. An answer needn't have the fewest bridges or upgrades, or the
best of all possible places for a bridge. No bridge is added only to spare a widening, even that of
a required release.

**One bound limits that trimming.** The command searches for an order without each widening, and
without each version that a bridge calls. A search can run into dead ends, which are mixes of
versions from which the targets can't be reached, and it considers the upgrades that might lead out
of each. Once it has considered a million, it's given up. That widening or version then stays,
though it may not be needed. The bound is a count and not a time, so a file always gets the same
answer. Fleets of a dozen services can reach it, but rarely do.

## Required releases

An upgrade skips the releases that it doesn't need. If one has to run, such as for a data migration,
mark it:

    release 2.5 required

Every order then upgrades the service to it, and finishes that upgrade before going further. The row
is tagged `(required stop)`, and a neighbor may have to wait until the release has come and gone.
The mark has no effect on the current release, the target, or a release outside the rollout.

A required release can never run if it doesn't admit its own version, or has an unsupported call to
or from a service that isn't being upgraded. Those calls are listed, and no bridge is advised.

Required releases cut a rollout into stretches, and each stretch may get one bridge. A bridge never
replaces a required release, so keep your marks when you follow the advice. If a service that has
finished blocks a required release, the waits may form no cycle, and the report then says:

    Blocked: api waits for db, which is at its target

Before it says that, it works out again where the upgrades get stuck, by one rule: for as long as
anything else can move, no service goes past the last of its releases that a neighbor's required
release works with, until that one has run. The rule doesn't look at the intermediate stops on the
way there. If a service goes too far for one of those, `Blocked:` can still hide a cycle. The
bridges don't depend on it.

## Avoiding a release

To plan around a broken release without editing the file, name it on the command line:

    tmp/rollout --avoid api@2.5 examples/shop.rollout

You get the answer and exit code that you'd get if it weren't listed. Repeat the option to avoid
several. Naming one twice, or one below the current release or above the target, changes nothing.

A value is refused, with exit code 2, if it isn't `SERVICE@VERSION`, if the file doesn't list that
service or release, or if it names the current release or the target. **So is one that names a
required release,** since no order may skip it. The first such value is reported. The whole file is
still checked, avoided releases included, and a mistake in it is reported ahead of any value.

Your file still lists the avoided releases, so advice allows for them in two ways:

- A bridge never gets an avoided release's number. If it would have been 2.3.1, and that's avoided,
  it gets another, such as 2.3.2. The order may then change, to spare a caller that doesn't admit
  the new number from widening its range.
- A bridge has a `none` line for a service that only avoided releases call.

**A patch of the broken release may be less work than the advised bridges,** and the advice doesn't
try one. If 200 services all need db 5 on their way, `--avoid db@5` asks for a bridge in each, where
a db 5.0.1 would do. To try a patch, list it in the file, and run the command again.

## What's proved, and what's tested

These are proved for every input:

- A version or a range that's accepted means what the table above says. Versions compare number by
  number.
- If a release leaves out a call that another in its service's rollout makes, that's found. The
  release that's blamed really lacks the call, and is that service's first such one in the file.
- The calls found unsupported among the current versions, and among the targets, are exactly the
  unsupported ones. No order is given while there are any.
- If both ends are supported, the calls found to keep a required release from ever running are
  exactly those that do. No order or advice is given while there are any.
- A number that's chosen between two versions is strictly between them. Widening a range for a
  version adds just that one.
- If the `--avoid` values are accepted, just the releases that they name are taken out. Every
  service keeps its current release, its target and its required releases. With no values, nothing
  changes. The rules about orders and bridges apply to the releases that are left.

The search isn't proved. Its answer is checked on every run, and the program panics sooner than
print one that fails. Those checks are proved to guarantee that:

- An order moves one service at a time, forward through its list of releases, until all are at the
  last. No live release ever calls one that it doesn't support, even during an upgrade.
- An order, with bridges or without, has an upgrade to each of your required releases.
- An order never runs a release that `--avoid` took out, or a bridge with that release's number.
- If you're told that there's no safe order, there's none that runs every required release and no
  avoided one. Orders that take a service backward or past its target aren't considered.
- The order that comes with bridges is safe for your fleet with just the advised changes. It keeps
  every service, release, mark, call and target. A bridge is numbered between two of your releases,
  calls every service that they do, and has no mark. A stretch has at most one, and a service's
  come oldest first. A range gains nothing but the bridges that it's advised to admit.
- In that order, two releases that you listed are only live together if your own ranges allow it.

The proofs start from the services as they were read, and stop at the answer before it's put into
words. They don't rule out a panic. The rest is only tested, mostly on thousands of random files,
against a separate reader and a brute-force model:

- The file is read in full, or refused with a line that's at fault.
- The search ends with an answer that passes its checks, and its order has no stop that could be
  skipped while the other upgrades stay as they are.
- The printed words are true, including which services are stuck and why. The tests read the report
  back, make the advised edits, and replay the order.
- The advice has no bridge, widening or call that could be left out, and no other number for a
  bridge would suit more of its callers. These files are too small to reach the bound on trimming.
- A bridge goes to a caller where that works. This is tested for two services of which only one
  calls the other and neither calls itself, and for a cycle that takes one bridge, if no services
  call each other in a circle.
- A required release gets a bridge with the unlisted version that it needs. This is tested where a
  bridge could be moved there, and no other required release asks for it.
- A release that's said to be blocked can't run in any order. This is tested for two services, if
  neither calls itself and the one that has finished lists no release between its ends.
- Avoiding releases gives the same report as deleting them, apart from the two differences above.
- The exit codes, and which `--avoid` values are refused, are tested only on fixed cases.

## Speed

A safe order is usually quick to find. Working out bridges takes longer, and nothing is printed
until it's done. `--avoid` takes about as long as deleting those releases would.

| Fleet | Time |
|-|-|
| 1,000 services with ten releases and five calls each, which have a safe order | 1 or 2 seconds |
| 200 services with up to ten releases, of which 70 need bridges | 1 to 4 seconds |
| 200 stuck services with up to ten releases, of which a quarter are required | 1 to 25 seconds |
| 1,000 services that each need a bridge to one database | 20 to 90 seconds |
| 1,000 services with ten releases, which all wait in one cycle | 45 seconds |
| 10 services with 300 releases, which all wait in one cycle | 2 minutes |

**Apart from trimming, the search never gives up, and its worst case is exponential.** That shows
when many ranges have holes, or newer releases drop support for newer neighbors, and required
releases make it worse. 300 services with a hole in up to a fifth of their ranges took 30 seconds.
200 stuck services with required releases and narrow ranges on three to five random neighbors took
40 seconds, or were stopped after 100. With ranges drawn at random, fleets of as few as 20 services
with up to 30 releases were stopped after two minutes.

## Changing the program

Start at src/planner.stet, which calls each stage in turn. The tests of a rule are in the .tests
file beside the module that has it, and NOTES.md lists the rules that this page leaves out. A change
has to pass `stet prove --thorough` and `stet test --thorough --scripts`.
