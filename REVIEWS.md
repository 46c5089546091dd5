# Reviews

## 2027-01-06, at 1fa016a

Two bugs, both in where a bridge is placed. The advice still works, but asks for changes to existing
releases that aren't needed. I found no unsafe order, wrong verdict, needless bridge or panic.

### What I tried
- 78,000 random files of up to six services, with marks, calls to their own copies, `none` lines,
  tightly packed numbers and `--avoid`, against my own brute-force model. I replayed each order,
  checked each stuck group and cycle, followed the advice, and compared avoiding with deleting.
- The rules in NOTES.md on where a bridge goes, on more such files. That found both bugs.
- 7,000 fleets of up to 200 services whose ranges only move forward. The slowest took 15 seconds.
- 2,400 misspelled first words, odd `--avoid` values, CR LF, a file that's doubled or cut short,
  links, pipes, and the program's own output as its input.

### Bug 1: a bridge isn't put where a required release needs it

    service api from 1 to 3
      release 1
        calls db 1
      release 2
        calls db 2
      release 3
        calls db 2
    service db from 1 to 2
      release 1
      release 2
    service web from 1 to 3
      release 1
        calls api *
      release 2 required
        calls api 2.5
      release 3
        calls api *

**Right answer:** a bridge `api 2.5 (between 2 and 3)` that calls db 1 and 2. NOTES.md says that if a
required release needs a version that its callee doesn't list, the bridge goes where that version
belongs. With just that release added, the file has a safe order, and no range has to be widened.

**What it did:** asked for `api 1.0.1 (between 1 and 2)`, and said to widen web 2 to
`calls api 2.5 || 1.0.1`. So the required release would run against an older major version than the
one that it needs. If web is moved to the top of the file, the answer is right.

### Bug 2: the service that's called gets the bridge, though its caller's would work

    service db from 1 to 2
      release 1
      release 2
    service api from 1 to 3
      release 1
        calls db 1
      release 2
        calls db 2
      release 3
        calls db 1 || 2
    service web from 1 to 2
      release 1
        calls api <3
      release 2
        calls api >=2

**Right answer:** a bridge for api. NOTES.md says that a bridge goes to a caller where that works.
With just an api 1.0.1 that has `calls db 1 || 2` added, the file has a safe order.

**What it did:** asked for `db 1.0.1`, though db calls nothing, and said to widen both api 1 and
api 2. If db is moved to the end of the file, api gets the bridge.

It happens with only two services too, if the caller also calls its own copies:

    service db from 1 to 2
      release 1
      release 2
    service api from 1 to 3
      release 1
        calls db 1
        calls api *
      release 2
        calls db *
        calls api >=2
      release 3
        calls db 2
        calls api *

Here it asks for `db 1.0.1`, and widens api 1 and api 3. An api 1.0.1 with `calls db 1 || 2` and
`calls api *` is enough by itself.

### For the owner to decide
These follow from what README.md or NOTES.md says, so I don't count them as bugs. I saw each one.

1. **A file that's cut short can get a "safe" order.** Say that db goes from 14 to 16, and the file
   ends with `service api at 1`, `release 1` and `calls db >=14 <16`. There's no safe order. If the
   ` <16` or the whole last line is lost, it prints `db 14 -> 16` as safe, and exits with 0. Should a
   file have to show where it ends?
2. **A forgotten call goes unnoticed in a service that isn't being upgraded,** even if an older
   release lists it. With `service api at 2`, where release 1 has `calls db 14.x` and release 2 says
   nothing, `db 14 -> 16` is called safe. Should that be refused?
3. **`Blocked:` can hide the real cycle.** Say that db goes from 1 to 2, and api 1, 2 (required) and
   3 call db `*`, `1` and `2`. If db is listed first, the only reason given is "api 2 needs db 1,
   not 2", which upgrading api first would avoid. The bridge is for another wait, between api 2 and
   3, whose cycle is only shown if api is listed first. Should it always be shown?
4. **A small fleet can run for minutes, and print nothing.** I drew four with 20 services of 30
   releases, each with random bounds on three neighbors, and stopped all four after two minutes.
   You've settled that there's no time limit. Should it say that it's still working?
5. **`--avoid` differs from deleting the release** in the three ways that are open in NOTES.md. The
   one that could hurt on the day is that a broken required release can't be avoided without
   editing the file.
