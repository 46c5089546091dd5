# Reviews

## 2027-01-06, at 1fa016a

Two bugs, both in where a bridge is placed. The advice still works, but asks for changes to existing
releases that aren't needed. I found no unsafe order, wrong verdict, needless bridge or panic.

### What I tried
- 78,000 random files of up to six services, with marks, calls to their own copies, `none` lines,
  tightly packed numbers and `--avoid`, against my own brute-force model. I replayed each order,
  checked each stuck group and cycle, followed the advice, and compared avoiding with deleting.
- The rules in NOTES.md on where a bridge goes, on more such files. That found both bugs.
- 7,000 fleets of up to 200 services whose ranges only move forward. The slowest took 15 seconds.
- 2,400 misspelled first words, odd `--avoid` values, CR LF, a file that's doubled or cut short,
  links, pipes, and the program's own output as its input.

### Bug 1: a bridge isn't put where a required release needs it

    service api from 1 to 3
      release 1
        calls db 1
      release 2
        calls db 2
      release 3
        calls db 2
    service db from 1 to 2
      release 1
      release 2
    service web from 1 to 3
      release 1
        calls api *
      release 2 required
        calls api 2.5
      release 3
        calls api *

**Right answer:** a bridge `api 2.5 (between 2 and 3)` that calls db 1 and 2. NOTES.md says that if a
required release needs a version that its callee doesn't list, the bridge goes where that version
belongs. With just that release added, the file has a safe order, and no range has to be widened.

**What it did:** asked for `api 1.0.1 (between 1 and 2)`, and said to widen web 2 to
`calls api 2.5 || 1.0.1`. So the required release would run against an older major version than the
one that it needs. If web is moved to the top of the file, the answer is right.

### Bug 2: the service that's called gets the bridge, though its caller's would work

    service db from 1 to 2
      release 1
      release 2
    service api from 1 to 3
      release 1
        calls db 1
      release 2
        calls db 2
      release 3
        calls db 1 || 2
    service web from 1 to 2
      release 1
        calls api <3
      release 2
        calls api >=2

**Right answer:** a bridge for api. NOTES.md says that a bridge goes to a caller where that works.
With just an api 1.0.1 that has `calls db 1 || 2` added, the file has a safe order.

**What it did:** asked for `db 1.0.1`, though db calls nothing, and said to widen both api 1 and
api 2. If db is moved to the end of the file, api gets the bridge.

It happens with only two services too, if the caller also calls its own copies:

    service db from 1 to 2
      release 1
      release 2
    service api from 1 to 3
      release 1
        calls db 1
        calls api *
      release 2
        calls db *
        calls api >=2
      release 3
        calls db 2
        calls api *

Here it asks for `db 1.0.1`, and widens api 1 and api 3. An api 1.0.1 with `calls db 1 || 2` and
`calls api *` is enough by itself.

### For the owner to decide
These follow from what README.md or NOTES.md says, so I don't count them as bugs. I saw each one.

1. **A file that's cut short can get a "safe" order.** Say that db goes from 14 to 16, and the file
   ends with `service api at 1`, `release 1` and `calls db >=14 <16`. There's no safe order. If the
   ` <16` or the whole last line is lost, it prints `db 14 -> 16` as safe, and exits with 0. Should a
   file have to show where it ends?
2. **A forgotten call goes unnoticed in a service that isn't being upgraded,** even if an older
   release lists it. With `service api at 2`, where release 1 has `calls db 14.x` and release 2 says
   nothing, `db 14 -> 16` is called safe. Should that be refused?
3. **`Blocked:` can hide the real cycle.** Say that db goes from 1 to 2, and api 1, 2 (required) and
   3 call db `*`, `1` and `2`. If db is listed first, the only reason given is "api 2 needs db 1,
   not 2", which upgrading api first would avoid. The bridge is for another wait, between api 2 and
   3, whose cycle is only shown if api is listed first. Should it always be shown?
4. **A small fleet can run for minutes, and print nothing.** I drew four with 20 services of 30
   releases, each with random bounds on three neighbors, and stopped all four after two minutes.
   You've settled that there's no time limit. Should it say that it's still working?
5. **`--avoid` differs from deleting the release** in the three ways that are open in NOTES.md. The
   one that could hurt on the day is that a broken required release can't be avoided without
   editing the file.

## 2027-01-06, second review, at a53d227

Two more bugs, both in what the advice asks for once a bridge is placed. The advice still works if
it's followed. I found no unsafe order, needless bridge or panic. The code hasn't changed since the
first review, so the numbers below go on from there.

### What I tried
- Whether the advice asks for more than it has to. I made the advised edits, took one bridge or one
  widening away, or narrowed or renumbered the bridge, and ran the program on the result.
- 70,000 random files, 30,000 of them with 7 to 16 services, with marks and with calls that begin or
  end partway. I replayed each order with my own checker, and ran each edited file.
- 20,000 fleets of up to 100 services, built from a known safe order, with and without `--avoid`.
- Times for other shapes: 1,000 releases of a service, every release required, one gateway that
  calls everything, a full mesh, a stuck pair in a healthy fleet, and 5,000 services.
- Calendar versions, the largest number, services named `none` and `at`, `--avoid=VALUE`, values
  that look like options, and closed standard streams.

### Bug 3: a range is widened, though the same bridge works without that

    service db from 14 to 16
      release 14
      release 16
    service api from 1 to 4
      release 1
        calls db 14.x
      release 2
        calls db >=14
      release 3 required
        calls db 15.x
      release 4
        calls db >=15

**Right answer:** the bridge `db 15.0`, and nothing widened. README.md says that "no version that
the advice adds to a range could be left out while the rest stays as it is", and nothing is avoided
here. With just `release 15.0` added, the program itself finds a safe order: api 1 -> 2,
db 14 -> 15.0, api 2 -> 3, api 3 -> 4, db 15.0 -> 16.

**What it did:** asked for that bridge, and also said to widen api 1 to `calls db 14.x || 15.0`. Its
order begins with db 14 -> 15.0, so today's api would run against a major version that it doesn't
support now.

It happens with no required release too:

    service db from 1 to 3
      release 1
        calls db *
      release 3
        calls db >=2
    service api from 1 to 3
      release 1
        calls db <3
      release 2
        calls db >=2
      release 3
        calls db >=3

Here it asks for `db 2`, and says to widen api 3 to `calls db >=3 || 2`. The bridge alone, just as
it's printed, is enough if api stops at 2. Of 10,000 random files of up to ten services, 116 had a
widening that could be left out.

### Bug 4: a bridge has to call old versions that no release of its service ever calls

    service api from 1 to 2
      release 1
        calls db 1.x
        calls cache none
      release 2
        calls db 2.x
        calls cache 7.x
    service db from 1 to 2
      release 1
      release 2
    service cache from 5 to 7
      release 5
        calls cache <7
      release 6
        calls cache *
      release 7
        calls cache >=6

**Right answer:** a bridge `api 1.0.1` with `calls db 1 || 2` and `calls cache 7`. SPEC.md has the
tool say what a bridge "would have to support", and README.md has the rule quoted above. Nothing
keeps cache from going to 7 first, and with that bridge added, the program finds that order.

**What it did:** said "It has to be able to call db 1, db 2, cache 5, cache 6, cache 7", and listed
`calls cache 5 || 6 || 7`. So the team would build support for two old major versions for nothing.
Without cache's own `calls` lines, the answer is right.

### For the owner to decide
These break no rule that's written down, so I don't count them as bugs. I saw each one.

6. **A listed release is widened where other ranges on the bridge would spare it.** Say that db 1, 2
   and 3 call db `1.x`, `*` and `>=2`. The advice is a db 1.0.1 that goes straight to 3, and to widen
   db 3. A db 1.0.1 that calls 2 in place of 3 needs nothing widened. Should that be preferred?
7. **The same goes for another place.** If they call db `<3`, `>=2` and `>=2`, the advice is again
   db 1.0.1 and to widen db 3. A db 2.0.1 needs nothing widened. Should the bridge go there?
8. **After `--avoid`, the advice can be far more work than mending the broken release.** With 200
   services that all need db 5 on their way, `--avoid db@5` asks for 200 bridges, since callers are
   preferred. One db 5.0.1 is enough. In 3,192 small fleets that were stuck for one avoided release,
   a patch of it with the same ranges was always enough, but 1,431 were told to widen a range.
   The ticket asks for the usual advice. Should such a patch be tried first?
9. **Some very large files are slow, though their ranges only move forward.** The case above takes
   90 seconds with 1,000 services. A safe order for 5,000 took 55. Two services that have to match
   exactly, with every release required, took 8 with 300 releases, and were stopped after 70 with
   1,000. Do those sizes matter?
