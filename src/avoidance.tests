// Which --avoid values are accepted, and how they change the order and the advice. main.tests has
// the words of a refusal.
import random
import server/scenarios
import ./bridges { Proposal, expect_advice_works, proposal_for }
import ./drawn_files
import ./fleet_file
import ./listings { Label, Listing }
import ./main { expect_report }
import ./model
import ./read_back
import ./report { report_for }

const sample = """
  service api from 2 to 3
    release 1 required
    release 2 required
    release 2.5
    release 2.6
    release 2.7 required
    release 3 required
    release 4 required
  service db from 2 to 3
    release 2
    release 2.5
    release 3
  service log at 1
    release 1
    release 2
  """

fn sample_without(values: Str) -> Fleet {
  without(fleet_file.parse(sample), values.split(' ').map(value => copy value))
}

fn remaining(values: Str) -> List<Text> {
  sample_without(values).services
    .map(service => service.releases.map(release => release.version.text).join(" "))
}

test "just the named releases are taken out, however they're spelled or repeated" {
  expect remaining(each("api@2.5", "api@2.5.0", "api@02.5 api@2.5"))
    == ["2 2.6 2.7 3", "2 2.5 3", "1"]
  expect remaining("api@2.6 db@2.5 api@2.5") == ["2 2.7 3", "2 3", "1"]
}

test "avoiding a release outside the rollout changes nothing, even if it's marked" {
  expect sample_without(each("api@1", "api@4.0", "log@2 log@2")) == fleet_file.parse(sample)
}

fn expect_refused(reason: Reason, values: [Str]) {
  for value in values {
    _ = sample_without("api@2.5 {value} later") catch Refusal(refusal) {
      expect refusal == Refusal { value, reason }
      continue
    }

    panic("the values were accepted")
  }
}

test "the first bad value is refused, with its reason" {
  expect_refused(:malformed, [
    "", "api", "api:2.5", "api@", "@2.5", "api@v2", "api@2.x", "api@2.5@1",
  ])
  expect_refused(:unknown_service, ["cache@1", "API@2.5"])
  expect_refused(:unknown_release, ["api@2.4", "api@0.5", "api@5", "db@2.6"])
  expect_refused(:current, ["api@2", "db@2.0", "log@1"])
  expect_refused(:target, ["api@3", "db@3.0.0"])
  expect_refused(:required, ["api@2.7", "api@2.7.0"])
}

// Either of api 2.5 and 2.6 lets db be upgraded.
pub const two_ways = """
  service api from 2.3 to 3.0
    release 2.0
      calls db 13.x
    release 2.3
      calls db 14.x
    release 2.5
      calls db 14.x || 15.x
    release 2.6
      calls db 14.x || 15.x
    release 3.0
      calls db 15.x
  service db from 14.9 to 15.2
    release 14.9
    release 15.2
    release 16.0
  """

pub fn order_through(stop: Str) -> Text {
  """
    Safe order, 3 upgrades:
      1.  api  2.3 -> {stop}    (intermediate stop)
      2.  db   14.9 -> 15.2
      3.  api  {stop} -> 3.0
    """
}

test "--avoid gives another order if there is one" with scenarios {
  expect_report(two_ways, 0, order_through("2.5"), ["api@2.6"])
  expect_report(two_ways, 0, order_through("2.6"), ["api@2.5.0", "db@16", "api@2.0", "api@2.5"])
}

test "--avoid gives the usual advice if no order is left" with scenarios {
  stdout = """
    No safe order exists among the listed releases.

    Cycle: api -> db -> api (each waits for the next)
      Upgrades come to a stop at api 2.3, db 14.9:
        api can't go to 3.0, because api 3.0 needs db 15.x, not 14.9
        db can't go to 15.2, because api 2.3 needs db 14.x, not 15.2

    Bridge release needed: api 2.3.1 (between 2.3 and 3.0)
      It has to be able to call db 14.9, db 15.2.
      List it in the file as:
        release 2.3.1
          calls db 14.9 || 15.2

    Once that bridge exists, this order is safe:
      1.  api  2.3 -> 2.3.1  (bridge)
      2.  db   14.9 -> 15.2
      3.  api  2.3.1 -> 3.0
    """
  expect_report(two_ways, 1, stdout, ["api@2.5", "api@2.6"])

  with_patch = two_ways.replace("2.5", "2.3.1")
  expect_report(with_patch, 1, stdout.replace("2.3.1", "2.3.2"), ["api@2.3.1", "api@2.6"])
}

test "the order changes to spare a widening for a renumbered bridge" with scenarios {
  input = """
    service api from 1 to 2
      release 1
        calls db 1
      release 1.0.1
        calls db 1 || 2
      release 2
        calls db 2
    service db from 1 to 2
      release 1
      release 2
    service web from 1 to 2
      release 1
        calls api >=1 <3
      release 2
        calls api 1 || 1.0.1 || 2
    """
  stdout = """
    No safe order exists among the listed releases.

    Cycle: api -> db -> api (each waits for the next)
      Upgrades come to a stop at api 1, db 1:
        api can't go to 2, because api 2 needs db 2, not 1
        db can't go to 2, because api 1 needs db 1, not 2

    Bridge release needed: api 1.0.2 (between 1 and 2)
      It has to be able to call db 1, db 2.
      It has to serve web 1.
      List it in the file as:
        release 1.0.2
          calls db 1 || 2

    Once that bridge exists, this order is safe:
      1.  api  1 -> 1.0.2  (bridge)
      2.  db   1 -> 2
      3.  api  1.0.2 -> 2
      4.  web  1 -> 2
    """
  expect_report(input, 1, stdout, ["api@1.0.1"])
}

// The number of api's bridge once 1.0.1 is avoided, and what web's range has to become.
fn bridge_under(range: Str) -> (Text, Text) {
  file = """
    service web at 1
      release 1
        calls api {range}
    service api from 1 to 2
      release 1
        calls db 1
      release 1.0.1
        calls db 1 || 2
      release 2
        calls db 2
    service db from 1 to 2
      release 1
      release 2
    """
  Proposal { fleet, bridges, .. } = proposal_for(file, ["api@1.0.1"])
  [bridge] = bridges else panic("expected one bridge")
  (fleet.release(bridge.pin).version.text, fleet.services[0].releases[0].calls[0].range.text)
}

test "a bridge doesn't take an avoided release's number, even if a caller admits no other" {
  expect bridge_under("*") == ("1.0.2", "*")
  expect bridge_under("1 || 1.0.1 || 2") == ("1.0.2", "1 || 1.0.1 || 2 || 1.0.2")
}

test "a bridge whose usual number isn't avoided keeps it" {
  expect bridge_under("1 || >=1.0.1.5") == ("1.0.1.5", "1 || >=1.0.1.5")
}

test "a bridge says 'none' for a service that only an avoided release calls" with scenarios {
  file = """
    service api from 1 to 2
      release 1
        calls db 1
        calls cache none
      release 1.5
        calls db 1 || 2
        calls cache 7
      release 2
        calls db 2
        calls cache none
    service db from 1 to 2
      release 1
      release 2
    service cache at 7
      release 7
    """
  report = """
    No safe order exists among the listed releases.

    Cycle: api -> db -> api (each waits for the next)
      Upgrades come to a stop at api 1, db 1:
        api can't go to 2, because api 2 needs db 2, not 1
        db can't go to 2, because api 1 needs db 1, not 2

    Bridge release needed: api 1.0.1 (between 1 and 2)
      It has to be able to call db 1, db 2.
      List it in the file as:
        release 1.0.1
          calls db 1 || 2
          calls cache none

    Once that bridge exists, this order is safe:
      1.  api  1 -> 1.0.1  (bridge)
      2.  db   1 -> 2
      3.  api  1.0.1 -> 2
    """
  expect_report(file, 1, report, ["api@1.5"])

  var listing = listings.read(file)
  listing.avoid(Label { service: "api", version: "1.5" })
  expect_advice_works(listing, report, ["api@1.5"])
}

fn values_for(avoided: [Label]) -> List<Text> {
  avoided.map(label => "{label.service}@{label.version}")
}

// About half of the releases that may be avoided, including those outside the rollout.
fn draw_avoided(listing: Listing, seed: Int) -> List<Label> {
  var rng = random.new(seed), avoided = List<Label>()
  ends = listing.current() + listing.targets()
  for entry in listing.services {
    for release in entry.releases {
      label = Label { service: entry.name, version: release.version }
      if ends.has(label) or entry.required().has(label) { continue }
      if rng.chance(0.5) { avoided.push(label) }
    }
  }

  avoided
}

fn with_deleted(take listing: Listing, avoided: [Label]) -> Text {
  for label in avoided {
    listing.entry(label.service).releases.retain(release => release.version != label.version)
  }

  listing.file()
}

// Whether the file would have a mistake once this report's bridges were added to it. The report is
// for a copy that lacks the avoided releases.
fn breaks_file(take listing: Listing, avoided: [Label], report: Str) -> Bool {
  if not report.contains("Bridge release needed") { return false }
  (amended, bridges) =
    read_back.expect_order_works(listings.read(with_deleted(listing, avoided)), report)
  for bridge in bridges {
    listing.entry(bridge.service).releases.push(amended.release(bridge))
  }

  edited = listings.read(listing.file())
  not edited.bad_lines.is_empty() or not edited.omissions().is_empty()
}

test "avoiding releases is like deleting them, unless that advice would break the file" {
  set_time_limit(120s)
  marks = each(0.0, 0.3)
  var changed_count = 0
  for seed in 0..1000 {
    for file in [
      drawn_files.random_file(seed, marks),
      model.random_world(seed, marks: marks).file(),
    ] {
      listing = listings.read(file)
      avoided = draw_avoided(listing, seed)
      report = report_for(file, values_for(avoided))
      read_back.expect_true(file, report, avoided)

      if_deleted = report_for(with_deleted(listing, avoided))
      expect (report != if_deleted) == breaks_file(listing, avoided, if_deleted)
      if report != report_for(file) { changed_count += 1 }
    }
  }

  expect changed_count > 200
}

test "bridges that were built and then avoided get replacements, which the file can list too" {
  set_time_limit(120s)
  marks = each(0.0, 0.5)
  var stuck_count = 0
  for seed in 0..2000 {
    first = drawn_files.random_file(seed, marks)
    advice = report_for(first)
    if not advice.contains("Bridge release needed") { continue }
    (built, broken) = read_back.expect_order_works(listings.read(first), advice)

    report = report_for(built.file(), values_for(broken))
    expect read_back.expect_true(built.file(), report, broken) == :stuck

    var listing = copy built
    for bridge in broken { listing.avoid(bridge) }
    expect_advice_works(listing, report, values_for(broken))
    stuck_count += 1
  }

  expect stuck_count > 100
}
