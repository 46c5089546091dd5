// What number and ranges a bridge gets, and that the rollout goes through once it's built.
import server/scenarios
import ./avoidance
import ./bridge_sites
import ./clashes { Clashes }
import ./drawn_files
import ./fleet_file
import ./listings { Listing }
import ./main { expect_report }
import ./model
import ./read_back
import ./report { report_for }
import ./safety

pub fn proposal_for(file: Str, avoided: [Text] = []) -> Proposal {
  fleet = avoidance.without(fleet_file.parse(file), avoided)
  propose(fleet, bridge_sites.choose(fleet, Clashes(fleet), []).sites)
}

test "the order with bridges is safe" {
  for seed in 0..2000 {
    proposal = proposal_for(model.random_world(seed).file())
    expect safety.check_order(proposal.fleet, proposal.order)
  }
}

test "a bridge only has to span the gap, and not the whole rollout" {
  var file = "service app from 1 to 6\n"
  for at, range in ["1 || 2", "2 || 3", "3", "4", "4 || 5", "5 || 6"] {
    file.add("release {at + 1}\ncalls db {range}\n")
  }

  file.add("service db from 1 to 6\n")
  for release in 1..=6 { file.add("release {release}\n") }

  proposal = proposal_for(file)
  [bridge] = proposal.bridges else panic("expected one bridge")
  release = proposal.fleet.release(bridge.pin)
  expect release.version.text == "3.0.1" and release.calls[0].range.text == "3 || 4"
}

test "a bridge takes a number that its callers already admit" {
  proposal = proposal_for("""
    service a from 1 to 2.3
      release 1
        calls b none
      release 2.3
        calls b 2.x
    service b from 1 to 2.3
      release 1
        calls a none
      release 2.3
        calls a 2.x
    """)
  [bridge] = proposal.bridges else panic("expected one bridge")
  expect proposal.fleet.release(bridge.pin).version.text == "2.0" and bridge.widened.is_empty()
}

test "a range that's widened for two bridges gains one at a time" {
  fleet = fleet_file.parse("""
    service db from 1 to 3
      release 1
        calls db 1
      release 2 required
        calls db 2
      release 3
        calls db 3
    """)
  proposal = propose(fleet, fleet.pins(0)[..2])
  expect safety.check_order(proposal.fleet, proposal.order) and proposal.order.size == 4
  expect proposal.bridges.flat_map(bridge => bridge.widened.map(one => copy one.call.range.text))
    == ["1 || 1.0.1", "2 || 1.0.1", "2 || 1.0.1 || 2.0.1", "3 || 2.0.1"]
}

test "a bridge doesn't let its service skip a required release" with scenarios {
  input = """
    service orders from 1.0 to 3.0
      release 1.0
        calls billing 3.x
      release 2.0 required
        calls billing 4.x
      release 3.0
        calls billing 3.x || 4.x
    service billing from 3.2 to 4.0
      release 3.2
      release 4.0
    """
  expect_report(input, 1, """
    No safe order exists among the listed releases.

    Cycle: orders -> billing -> orders (each waits for the next)
      Upgrades come to a stop at orders 1.0, billing 3.2:
        orders can't go to 2.0, because orders 2.0 needs billing 4.x, not 3.2
        billing can't go to 4.0, because orders 1.0 needs billing 3.x, not 4.0

    Bridge release needed: orders 1.0.1 (between 1.0 and 2.0)
      It has to be able to call billing 3.2, billing 4.0.
      List it in the file as:
        release 1.0.1
          calls billing 3.2 || 4.0

    Once that bridge exists, this order is safe:
      1.  orders   1.0 -> 1.0.1  (bridge)
      2.  billing  3.2 -> 4.0
      3.  orders   1.0.1 -> 2.0  (required stop)
      4.  orders   2.0 -> 3.0
    """)
}

// Expects the report's order to work, and the file to have a safe order once it's edited as
// advised.
pub fn expect_advice_works(listing: Listing, report: Str, avoided: [Text] = []) {
  (amended, _) = read_back.expect_order_works(listing, report)
  expect report_for(amended.file(), avoided).starts_with("Safe order")
}

test "following the printed advice makes the rollout go through" {
  set_time_limit(120s)
  marks = each(0.0, 0.4)
  var stuck_count = 0
  for seed in 0..2000 {
    file = model.random_world(seed, max_services: 7, marks: marks).file()
    report = report_for(file)
    if marks > 0.0 and report.contains("can never run") { continue }
    if not report.starts_with("No safe order") { continue }
    expect_advice_works(listings.read(file), report)
    stuck_count += 1
  }

  expect stuck_count > 300
}

test "a drawn file that's edited as the advice says is accepted, and has a safe order" {
  set_time_limit(120s)
  marks = each(0.0, 0.5)
  var with_none_count = 0
  for seed in 0..2000 {
    file = drawn_files.random_file(seed, marks)
    report = report_for(file)
    if not report.contains("Bridge release needed") { continue }
    expect_advice_works(listings.read(file), report)
    if report.contains(" none\n") { with_none_count += 1 }
  }

  expect with_none_count > 0
}

test "a caller that isn't being upgraded is widened if it admits no free number" with scenarios {
  input = """
    service web at 1
      release 1
        calls api 1 || 2
    service api from 1 to 2
      release 1
        calls db 1
      release 2
        calls db 2
    service db from 1 to 2
      release 1
      release 2
    """
  expect_report(input, 1, """
    No safe order exists among the listed releases.

    Cycle: api -> db -> api (each waits for the next)
      Upgrades come to a stop at api 1, db 1:
        api can't go to 2, because api 2 needs db 2, not 1
        db can't go to 2, because api 1 needs db 1, not 2

    Bridge release needed: api 1.0.1 (between 1 and 2)
      It has to be able to call db 1, db 2.
      It has to serve web 1.
      List it in the file as:
        release 1.0.1
          calls db 1 || 2
      Widen the range of web 1 to admit it:
          calls api 1 || 2 || 1.0.1

    Once that bridge exists, this order is safe:
      1.  api  1 -> 1.0.1  (bridge)
      2.  db   1 -> 2
      3.  api  1.0.1 -> 2
    """)
}

test "a service that waits for its own copies in two stretches is widened for both bridges"
    with scenarios {
  input = """
    service db from 1 to 3
      release 1
        calls db 1
      release 2 required
        calls db 2
      release 3
        calls db 3
    """
  expect_report(input, 1, """
    No safe order exists among the listed releases.

    Cycle: db -> db (it waits for its own copies)
      Upgrades come to a stop at db 1:
        db can't go to 2, because db 2 needs db 2, not 1

    Bridge release needed: db 1.0.1 (between 1 and 2)
      It has to be able to call db 1, db 2.
      It has to serve db 1, db 2.
      List it in the file as:
        release 1.0.1
          calls db 1 || 1.0.1 || 2
      Widen the range of db 1 to admit it:
          calls db 1 || 1.0.1
      Widen the range of db 2 to admit it:
          calls db 2 || 1.0.1

    Bridge release needed: db 2.0.1 (between 2 and 3)
      It has to be able to call db 2, db 3.
      It has to serve db 2, db 3.
      List it in the file as:
        release 2.0.1
          calls db 2 || 2.0.1 || 3
      Widen the range of db 2 to admit it:
          calls db 2 || 1.0.1 || 2.0.1
      Widen the range of db 3 to admit it:
          calls db 3 || 2.0.1

    Once those bridges exist, this order is safe:
      1.  db  1 -> 1.0.1  (bridge)
      2.  db  1.0.1 -> 2  (required stop)
      3.  db  2 -> 2.0.1  (bridge)
      4.  db  2.0.1 -> 3
    """)
}

test "a bridge gets more numbers if no patch fits before the next release" with scenarios {
  input = """
    service orders from 1.4 to 1.4.1
      release 1.4
        calls billing *
      release 1.4.1
        calls billing 2.x
    service billing from 1 to 2
      release 1
        calls ledger *
      release 2
        calls ledger 2.x
    service ledger from 1 to 2
      release 1
        calls orders *
      release 2
        calls orders >1.4
    """
  expect_report(input, 1, """
    No safe order exists among the listed releases.

    Cycle: orders -> billing -> ledger -> orders (each waits for the next)
      Upgrades come to a stop at orders 1.4, billing 1, ledger 1:
        orders can't go to 1.4.1, because orders 1.4.1 needs billing 2.x, not 1
        billing can't go to 2, because billing 2 needs ledger 2.x, not 1
        ledger can't go to 2, because ledger 2 needs orders >1.4, not 1.4

    Bridge release needed: orders 1.4.0.1 (between 1.4 and 1.4.1)
      It has to be able to call billing 1, billing 2.
      It has to serve ledger 1, ledger 2.
      List it in the file as:
        release 1.4.0.1
          calls billing 1 || 2

    Once that bridge exists, this order is safe:
      1.  orders   1.4 -> 1.4.0.1    (bridge)
      2.  ledger   1 -> 2
      3.  billing  1 -> 2
      4.  orders   1.4.0.1 -> 1.4.1
    """)
}
