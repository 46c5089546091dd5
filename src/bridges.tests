import ./avoidance
import ./bridge_sites
import ./clashes { Clashes }
import ./fleet_file
import ./model
import ./safety

pub fn proposal_for(file: Str, avoided: [Text] = []) -> Proposal {
  fleet = avoidance.without(fleet_file.parse(file), avoided)
  propose(fleet, bridge_sites.choose(fleet, Clashes(fleet), []).sites)
}

test "the order with bridges is safe" {
  for seed in 0..2000 {
    proposal = proposal_for(model.random_world(seed).file())
    expect safety.check_order(proposal.fleet, proposal.order)
  }
}

test "a bridge only has to span the gap, and not the whole rollout" {
  var file = "service app from 1 to 6\n"
  for at, range in ["1 || 2", "2 || 3", "3", "4", "4 || 5", "5 || 6"] {
    file.add("release {at + 1}\ncalls db {range}\n")
  }

  file.add("service db from 1 to 6\n")
  for release in 1..=6 { file.add("release {release}\n") }

  proposal = proposal_for(file)
  [bridge] = proposal.bridges else panic("expected one bridge")
  release = proposal.fleet.release(bridge.pin)
  expect release.version.text == "3.0.1" and release.calls[0].range.text == "3 || 4"
}

test "a bridge takes a number that its callers already admit" {
  proposal = proposal_for("""
    service a from 1 to 2.3
      release 1
        calls b none
      release 2.3
        calls b 2.x
    service b from 1 to 2.3
      release 1
        calls a none
      release 2.3
        calls a 2.x
    """)
  [bridge] = proposal.bridges else panic("expected one bridge")
  expect proposal.fleet.release(bridge.pin).version.text == "2.0" and bridge.widened.is_empty()
}

test "a bridge moves for a required release that can't run beside the listed one that it admits" {
  proposal = proposal_for("""
    service api from 1 to 3
      release 1
        calls db 1
      release 2
        calls db 2
      release 3
        calls db 2
    service db from 1 to 2
      release 1
      release 2
    service web from 1 to 3
      release 1
        calls api *
        calls db *
      release 2 required
        calls api 1 || 2.5
        calls db 2
      release 3
        calls api *
        calls db 2
    """)
  [bridge] = proposal.bridges else panic("expected one bridge")
  expect proposal.fleet.release(bridge.pin).version.text == "2.5" and bridge.widened.is_empty()
}

test "a required release runs beside the bridge that it asks for, and not its service's other" {
  proposal = proposal_for("""
    service api from 1 to 3
      release 1
        calls api 1 || 3
        calls db *
      release 2 required
        calls api <=1 || 2
        calls db 1.5
      release 3
        calls api *
        calls db *
    service web from 1 to 4
      release 1
        calls api *
      release 2 required
        calls api 1
      release 3 required
        calls api 2.5
      release 4
        calls api >=2
    service db from 1 to 3
      release 1
        calls db 1 || 3
      release 2
        calls db <=2
      release 3
        calls db *
    """)
  expect proposal.bridges.map(bridge => copy proposal.fleet.release(bridge.pin).version.text)
    == ["1.0.1", "2.5", "1.5"]
}

test "a caller gets the bridge, though it also calls its own copies" {
  file = """
    service db from 1 to 2
      release 1
      release 2
    service api from 1 to 3
      release 1
        calls db 1
        calls api *
      release 2
        calls db *
        calls api >=2
      release 3
        calls db 2
        calls api *
    """
  proposal = proposal_for(file)
  [bridge] = proposal.bridges else panic("expected one bridge")
  expect proposal.fleet.services[bridge.pin.service].name == "api" and bridge.widened.is_empty()
}

test "a range that's widened for two bridges gains one at a time" {
  fleet = fleet_file.parse("""
    service db from 1 to 3
      release 1
        calls db 1
      release 2 required
        calls db 2
      release 3
        calls db 3
    """)
  proposal = propose(fleet, fleet.pins(0)[..2])
  expect safety.check_order(proposal.fleet, proposal.order) and proposal.order.size == 4
  expect proposal.bridges.flat_map(bridge => bridge.widened.map(one => copy one.call.range.text))
    == ["1 || 1.0.1", "2 || 1.0.1", "2 || 1.0.1 || 2.0.1", "3 || 2.0.1"]
}
