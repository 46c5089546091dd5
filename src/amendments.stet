// What it means for a proposal to be the user's fleet with just the advice applied, and a check
// that's proved to enforce it. Without that, a safe order for the proposal would mean nothing.
import ./bridges { Bridge, Proposal }
import ./fleets { Call, Fleet, Pin, Release }
import ./safety { is_listed, is_live, is_safe, may_call, running }
import ./versions { Version }

// Where one of the user's releases is, once the bridges are listed too.
pub spec fn moved(advice: [Bridge], service: Int, release: Int) -> Int {
  is_after = any bridge in advice {
    bridge.pin.service == service and bridge.pin.release <= release
  }

  if is_after { release + 1 } else { release }
}

spec fn is_numbered(fleet: Fleet, pin: Pin, version: Version) -> Bool {
  is_listed(fleet, pin.service, pin.release)
    and fleet.services[pin.service].releases[pin.release].version.rank == version.rank
}

// The range admits what it did, and besides that only a bridge whose advice says to widen it.
spec fn keeps_call(proposal: Proposal, service: Int, release: Int, was: Call, now: Call) -> Bool {
  now.service == was.service and every version: Version {
    now.range.admits(version)
      == (was.range.admits(version) or any bridge in proposal.bridges {
        bridge.pin.service == was.service
          and is_numbered(proposal.fleet, bridge.pin, version)
          and any caller in bridge.widened {
            caller.service == service and caller.release == release
          }
      })
  }
}

spec fn keeps_release(fleet: Fleet, proposal: Proposal, service: Int, release: Int) -> Bool {
  place = moved(proposal.bridges, service, release)
  if not is_listed(fleet, service, release) or not is_listed(proposal.fleet, service, place) {
    return false
  }

  was = fleet.services[service].releases[release]
  now = proposal.fleet.services[service].releases[place]
  now.version == was.version
    and now.calls.size == was.calls.size
    and every at, call in was.calls { keeps_call(proposal, service, place, call, now.calls[at]) }
}

spec fn keeps_service(fleet: Fleet, proposal: Proposal, service: Int) -> Bool {
  was = fleet.services.get(service) else return false
  now = proposal.fleet.services.get(service) else return false
  now.name == was.name
    and now.releases.size - 1 == moved(proposal.bridges, service, was.releases.size - 1)
    and every release in 0..was.releases.size { keeps_release(fleet, proposal, service, release) }
}

spec fn has_callees_of(bridge: Release, neighbor: Release) -> Bool {
  every call in neighbor.calls {
    any own in bridge.calls { own.service == call.service }
  }
}

// A bridge has a new number between two of the user's releases, and calls all that they do.
spec fn fits(fleet: Fleet, amended: Fleet, pin: Pin) -> Bool {
  Pin { service, release } = pin
  if release == 0
      or not is_listed(fleet, service, release)
      or not is_listed(amended, service, release) {
    return false
  }

  listed = fleet.services[service].releases
  bridge = amended.services[service].releases[release]
  has_callees_of(bridge, listed[release - 1])
    and has_callees_of(bridge, listed[release])
    and (every at in 0..release { listed[at].version.rank < bridge.version.rank })
    and every at in release..listed.size { bridge.version.rank < listed[at].version.rank }
}

spec fn has_one_per_service(advice: [Bridge]) -> Bool {
  every at, bridge in advice {
    every earlier in 0..at { advice[earlier].pin.service != bridge.pin.service }
  }
}

pub spec fn is_amendment(fleet: Fleet, proposal: Proposal) -> Bool {
  proposal.fleet.services.size == fleet.services.size
    and has_one_per_service(proposal.bridges)
    and (every bridge in proposal.bridges { fits(fleet, proposal.fleet, bridge.pin) })
    and every service in 0..fleet.services.size { keeps_service(fleet, proposal, service) }
}

pub fn check(fleet: Fleet, proposal: Proposal) -> Bool {
  claim if result { is_amendment(fleet, proposal) }

  for at, bridge in proposal.bridges {
    if proposal.bridges[..at].any(other => other.pin.service == bridge.pin.service) { return false }
    if not check_bridge(fleet, proposal.fleet, bridge.pin) { return false }
  }

  proposal.fleet.services.size == fleet.services.size
    and every service in 0..fleet.services.size { check_service(fleet, proposal, service) }
}

fn check_bridge(fleet: Fleet, amended: Fleet, pin: Pin) -> Bool {
  claim if result { fits(fleet, amended, pin) }

  listed = fleet.services[pin.service].releases
  if not 0 < pin.release < listed.size { return false }

  bridge = amended.release(pin)
  listed[pin.release - 1].calls.all(call => bridge.call_to(call.service) is not none)
    and listed[pin.release].calls.all(call => bridge.call_to(call.service) is not none)
    and listed[..pin.release].all(older => older.version.rank < bridge.version.rank)
    and listed[pin.release..].all(newer => bridge.version.rank < newer.version.rank)
}

fn place_of(advice: [Bridge], pin: Pin) -> Pin {
  claim result.service == pin.service and result.release == moved(advice, pin.service, pin.release)

  is_after =
    advice.any(bridge => bridge.pin.service == pin.service and bridge.pin.release <= pin.release)
  if is_after { pin.shifted(1) } else { pin }
}

fn check_service(fleet: Fleet, proposal: Proposal, service: Int) -> Bool {
  proved require has_one_per_service(proposal.bridges)
  claim if result { keeps_service(fleet, proposal, service) }

  target = place_of(proposal.bridges, Pin { service, release: fleet.target(service) })
  proposal.fleet.services[service].name == fleet.services[service].name
    and proposal.fleet.target(service) == target.release
    and every release in 0..fleet.services[service].releases.size {
      check_release(fleet, proposal, Pin { service, release })
    }
}

fn check_release(fleet: Fleet, proposal: Proposal, pin: Pin) -> Bool {
  proved require has_one_per_service(proposal.bridges)
  claim if result { keeps_release(fleet, proposal, pin.service, pin.release) }

  place = place_of(proposal.bridges, pin)
  was = fleet.release(pin)
  now = proposal.fleet.release(place)
  now.version == was.version
    and now.calls.size == was.calls.size
    and every at, call in was.calls { check_call(proposal, place, call, now.calls[at]) }
}

fn check_call(proposal: Proposal, caller: Pin, was: Call, now: Call) -> Bool {
  proved require has_one_per_service(proposal.bridges)
  claim if result {
    keeps_call(proposal, caller.service, caller.release, was, now)
  }

  bridge =
    proposal.bridges.first_where(other => other.pin.service == was.service) else return now == was
  if not bridge.widened.has(caller) { return now == was }

  var advised = copy was
  advised.range.widen(proposal.fleet.release(bridge.pin).version)
  now == advised
}

// The harm that bridges must never do. It's judged by the user's own ranges, before any is widened:
// releases that the user listed only meet if they work together, and all reach the user's targets.
pub spec fn honors(fleet: Fleet, proposal: Proposal) -> Bool {
  Proposal { bridges: advice, order, .. } = proposal
  (every done in 0..order.size + 1 {
    every caller: Pin {
      every callee: Pin {
        if is_listed_and_live(fleet, proposal, done, caller)
            and is_listed_and_live(fleet, proposal, done, callee) {
          may_call(fleet, caller.service, caller.release, callee.service, callee.release)
        }
      }
    }
  })
    and every service, listed in fleet.services {
      running(order, order.size, service) == moved(advice, service, listed.releases.size - 1)
    }
}

spec fn is_listed_and_live(fleet: Fleet, proposal: Proposal, done: Int, pin: Pin) -> Bool {
  is_listed(fleet, pin.service, pin.release)
    and is_live(
      proposal.order,
      done,
      pin.service,
      moved(proposal.bridges, pin.service, pin.release),
    )
}

pub proof fn does_no_harm(fleet: Fleet, proposal: Proposal) {
  require is_amendment(fleet, proposal), is_safe(proposal.fleet, proposal.order)
  claim honors(fleet, proposal)

  // A widened range only gains a bridge's number, which none of the user's releases has.
  prove every caller: Pin {
    every callee: Pin { allows_no_more(fleet, proposal, caller, callee) }
  }
}

spec fn allows_no_more(fleet: Fleet, proposal: Proposal, caller: Pin, callee: Pin) -> Bool {
  calling = moved(proposal.bridges, caller.service, caller.release)
  called = moved(proposal.bridges, callee.service, callee.release)
  not is_listed(fleet, caller.service, caller.release)
    or not is_listed(fleet, callee.service, callee.release)
    or not may_call(proposal.fleet, caller.service, calling, callee.service, called)
    or may_call(fleet, caller.service, caller.release, callee.service, callee.release)
}
