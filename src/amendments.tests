import ./fleet_file
import ./planner

// db can't mix with its own copies, and two ranges have to be widened for its bridge.
const file = """
  service db from 1 to 2
    release 1
      calls db 1.x
      calls log none
    release 2
      calls db 2.x
      calls log *
  service web at 1
    release 1
      calls db 1 || 2
      calls log 1 || 1.5
  service log from 1 to 1.5
    release 1
    release 1.5
  """

type Fault =
  | lost_service
  | extra_service
  | renamed_service
  | lost_target
  | extra_release
  | renumbered_release
  | lost_call
  | redirected_call
  | wider_range
  | widened_too_far
  | unmentioned_widening
  | unmade_widening
  | misreported_widening
  | unmentioned_bridge
  | repeated_bridge
  | bridge_numbered_as_current
  | bridge_numbered_as_target
  | bridge_without_a_callee
  | marked_bridge

fn introduce(fault: Fault, edit proposal: Proposal) {
  (db, web, log) = (0, 1, 2)
  stray = versions.parse_version("1.2") else panic("not a version")
  edit services = proposal.fleet.services
  match fault {
    :lost_service => services.truncate(2)
    :extra_service => services.push(services[log])
    :renamed_service => services[log].name = "logs"
    :lost_target => services[log].releases.truncate(1)
    :extra_release => services[web].releases.push(Release { version: stray, calls: [] })
    :renumbered_release => services[log].releases[1].version = stray
    :lost_call => services[web].releases[0].calls.truncate(1)
    :redirected_call => services[web].releases[0].calls[1].service = web
    :wider_range => services[web].releases[0].calls[1].range.widen(stray)
    :widened_too_far => services[web].releases[0].calls[0].range.widen(stray)
    :unmentioned_widening => proposal.bridges[0].widened.truncate(1)
    :unmade_widening => proposal.bridges[0].widened.push(bridges.Widening {
      caller: Pin { service: db, release: 0 },
      call: proposal.bridges[0].widened[0].call,
    })
    :misreported_widening => proposal.bridges[0].widened[0].call.range.widen(stray)
    :unmentioned_bridge => proposal.bridges.clear()
    :repeated_bridge => proposal.bridges.push(proposal.bridges[0])
    :bridge_numbered_as_current =>
      services[db].releases[1].version = services[db].releases[0].version
    :bridge_numbered_as_target =>
      services[db].releases[1].version = services[db].releases[2].version
    :bridge_without_a_callee => services[db].releases[1].calls.retain(call => call.service != log)
    :marked_bridge => services[db].releases[1].is_marked = true
  }
}

test "a proposal may differ from the user's fleet only as its advice says" {
  fleet = fleet_file.parse(file)
  :stuck(_, proposal) = planner.plan(fleet) else panic("expected a bridge")
  expect check(fleet, proposal) and proposal.bridges[0].widened.size == 2

  var faulty = copy proposal
  introduce(each(Fault.all), edit faulty)
  expect not check(fleet, faulty)
}

// Each of db's releases rejects the copies of the others.
fn with_two_bridges() -> (Fleet, Proposal) {
  fleet = fleet_file.parse("""
    service db from 1 to 3
      release 1
        calls db 1
      release 2 required
        calls db 2
      release 3
        calls db 3
    """)
  (fleet, bridges.propose(fleet, fleet.pins(0)[..2]))
}

test "a proposal keeps every mark, and has one bridge to a stretch, oldest first" {
  (fleet, proposal) = with_two_bridges()
  expect check(fleet, proposal)

  var unmarked = copy proposal
  unmarked.fleet.services[0].releases[2].is_marked = false
  expect not check(fleet, unmarked)

  var one_stretch = copy fleet
  one_stretch.services[0].releases[1].is_marked = false
  expect not check(one_stretch, unmarked)
  expect not check(fleet, Proposal { ..proposal, bridges: proposal.bridges.reversed() })
}
