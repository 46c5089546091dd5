// What it means for a proposal to be the user's fleet with just the advice applied, and a check
// that's proved to enforce it. Without that, a safe order for the proposal would mean nothing.
import ./bridges { Bridge, Proposal }
import ./fleets { Call, Fleet, Pin, Release }
import ./safety { is_listed, is_live, is_safe, may_call, must_run, running, stops_at }
import ./versions { Version }

// Where one of the user's releases is, once the bridges are listed too.
pub spec fn moved(advice: [Bridge], service: Int, release: Int) -> Int {
  release + advice.count(bridge => bridge.site.service == service and bridge.site.release < release)
}

spec fn is_numbered(fleet: Fleet, pin: Pin, version: Version) -> Bool {
  is_listed(fleet, pin.service, pin.release)
    and fleet.services[pin.service].releases[pin.release].version.rank == version.rank
}

// The range admits what it did, and besides that only a bridge whose advice says to widen it.
spec fn keeps_call(proposal: Proposal, service: Int, release: Int, was: Call, now: Call) -> Bool {
  now.service == was.service and every version: Version {
    now.range.admits(version)
      == (was.range.admits(version) or any bridge in proposal.bridges {
        bridge.pin.service == was.service
          and is_numbered(proposal.fleet, bridge.pin, version)
          and any widening in bridge.widened {
            widening.caller.service == service and widening.caller.release == release
          }
      })
  }
}

spec fn keeps_release(fleet: Fleet, proposal: Proposal, service: Int, release: Int) -> Bool {
  place = moved(proposal.bridges, service, release)
  if not is_listed(fleet, service, release) or not is_listed(proposal.fleet, service, place) {
    return false
  }

  was = fleet.services[service].releases[release]
  now = proposal.fleet.services[service].releases[place]
  now.version == was.version
    and now.is_marked == was.is_marked
    and now.calls.size == was.calls.size
    and every at, call in was.calls { keeps_call(proposal, service, place, call, now.calls[at]) }
}

spec fn keeps_service(fleet: Fleet, proposal: Proposal, service: Int) -> Bool {
  was = fleet.services.get(service) else return false
  now = proposal.fleet.services.get(service) else return false
  now.name == was.name
    and now.releases.size - 1 == moved(proposal.bridges, service, was.releases.size - 1)
    and every release in 0..was.releases.size { keeps_release(fleet, proposal, service, release) }
}

spec fn has_callees_of(bridge: Release, neighbor: Release) -> Bool {
  every call in neighbor.calls {
    any own in bridge.calls { own.service == call.service }
  }
}

// A bridge has a new number between two of the user's releases, calls all that they do, and has no
// mark.
spec fn fits(fleet: Fleet, proposal: Proposal, advised: Bridge) -> Bool {
  Pin { service, release } = advised.site
  place = moved(proposal.bridges, service, release) + 1
  if release < 0
      or not is_listed(fleet, service, release + 1)
      or not is_listed(proposal.fleet, service, place) {
    return false
  }

  listed = fleet.services[service].releases
  bridge = proposal.fleet.services[service].releases[place]
  advised.pin.service == service
    and advised.pin.release == place
    and not bridge.is_marked
    and has_callees_of(bridge, listed[release])
    and has_callees_of(bridge, listed[release + 1])
    and (every at in 0..release + 1 { listed[at].version.rank < bridge.version.rank })
    and every at in release + 1..listed.size { bridge.version.rank < listed[at].version.rank }
}

// If both sites are in one service, the second is in a later stretch.
spec fn are_apart(fleet: Fleet, first: Pin, second: Pin) -> Bool {
  first.service != second.service or any release in first.release + 1..second.release + 1 {
    must_run(fleet, first.service, release)
  }
}

spec fn has_one_per_stretch(fleet: Fleet, advice: [Bridge]) -> Bool {
  every at, bridge in advice {
    every earlier in 0..at { are_apart(fleet, advice[earlier].site, bridge.site) }
  }
}

pub spec fn is_amendment(fleet: Fleet, proposal: Proposal) -> Bool {
  proposal.fleet.services.size == fleet.services.size
    and has_one_per_stretch(fleet, proposal.bridges)
    and (every bridge in proposal.bridges { fits(fleet, proposal, bridge) })
    and every service in 0..fleet.services.size { keeps_service(fleet, proposal, service) }
}

pub fn check(fleet: Fleet, proposal: Proposal) -> Bool {
  claim if result { is_amendment(fleet, proposal) }

  for at, bridge in proposal.bridges {
    if not proposal.bridges[..at].all(earlier => check_apart(fleet, earlier.site, bridge.site)) {
      return false
    }

    if not check_bridge(fleet, proposal, bridge) { return false }
  }

  proposal.fleet.services.size == fleet.services.size
    and every service in 0..fleet.services.size { check_service(fleet, proposal, service) }
}

fn check_apart(fleet: Fleet, first: Pin, second: Pin) -> Bool {
  claim if result { are_apart(fleet, first, second) }

  first.service != second.service or any release in first.release + 1..second.release + 1 {
    fleet.is_required(Pin { service: first.service, release })
  }
}

fn check_bridge(fleet: Fleet, proposal: Proposal, advised: Bridge) -> Bool {
  claim if result { fits(fleet, proposal, advised) }

  site = advised.site
  listed = fleet.services[site.service].releases
  if not 0 <= site.release < listed.size - 1 { return false }
  if advised.pin != place_of(proposal.bridges, site).shifted(1) { return false }

  bridge = proposal.fleet.release(advised.pin)
  not bridge.is_marked
    and listed[site.release].calls.all(call => bridge.call_to(call.service) is not none)
    and listed[site.release + 1].calls.all(call => bridge.call_to(call.service) is not none)
    and listed[..site.release + 1].all(older => older.version.rank < bridge.version.rank)
    and listed[site.release + 1..].all(newer => bridge.version.rank < newer.version.rank)
}

fn place_of(advice: [Bridge], pin: Pin) -> Pin {
  claim result.service == pin.service and result.release == moved(advice, pin.service, pin.release)

  pin.shifted(
    advice.count(bridge => bridge.site.service == pin.service and bridge.site.release < pin.release)
  )
}

fn check_service(fleet: Fleet, proposal: Proposal, service: Int) -> Bool {
  claim if result { keeps_service(fleet, proposal, service) }

  target = place_of(proposal.bridges, Pin { service, release: fleet.target(service) })
  proposal.fleet.services[service].name == fleet.services[service].name
    and proposal.fleet.target(service) == target.release
    and every release in 0..fleet.services[service].releases.size {
      check_release(fleet, proposal, Pin { service, release })
    }
}

fn check_release(fleet: Fleet, proposal: Proposal, pin: Pin) -> Bool {
  claim if result { keeps_release(fleet, proposal, pin.service, pin.release) }

  place = place_of(proposal.bridges, pin)
  was = fleet.release(pin)
  now = proposal.fleet.release(place)
  now.version == was.version
    and now.is_marked == was.is_marked
    and now.calls.size == was.calls.size
    and every at, call in was.calls { check_call(proposal, place, call, now.calls[at]) }
}

fn check_call(proposal: Proposal, caller: Pin, was: Call, now: Call) -> Bool {
  claim if result {
    keeps_call(proposal, caller.service, caller.release, was, now)
  }

  var advised = copy was
  for done, bridge in proposal.bridges {
    invariant every version: Version {
      advised.range.admits(version)
        == (was.range.admits(version) or any earlier in proposal.bridges[..done] {
          earlier.pin.service == was.service
            and is_numbered(proposal.fleet, earlier.pin, version)
            and any widening in earlier.widened { widening.caller == caller }
        })
    }

    if bridge.pin.service != was.service { continue }
    widening = bridge.widened.first_where(other => other.caller == caller) else continue
    advised.range.widen(proposal.fleet.release(bridge.pin).version)
    if widening.call != advised { return false }
  }

  now == advised
}

// The harm that bridges must never do. It's judged by the user's own ranges, before any is widened:
// releases that the user listed only meet if they work together, those that the user requires are
// all run, and all services reach the user's targets.
pub spec fn honors(fleet: Fleet, proposal: Proposal) -> Bool {
  Proposal { bridges: advice, order, .. } = proposal
  (every done in 0..order.size + 1 {
    every caller: Pin {
      every callee: Pin {
        if is_listed_and_live(fleet, proposal, done, caller)
            and is_listed_and_live(fleet, proposal, done, callee) {
          may_call(fleet, caller.service, caller.release, callee.service, callee.release)
        }
      }
    }
  })
    and (every service, listed in fleet.services {
      every release in 0..listed.releases.size {
        if must_run(fleet, service, release) {
          stops_at(order, service, moved(advice, service, release))
        }
      }
    })
    and every service, listed in fleet.services {
      running(order, order.size, service) == moved(advice, service, listed.releases.size - 1)
    }
}

spec fn is_listed_and_live(fleet: Fleet, proposal: Proposal, done: Int, pin: Pin) -> Bool {
  is_listed(fleet, pin.service, pin.release)
    and is_live(
      proposal.order,
      done,
      pin.service,
      moved(proposal.bridges, pin.service, pin.release),
    )
}

pub proof fn does_no_harm(fleet: Fleet, proposal: Proposal) {
  require is_amendment(fleet, proposal), is_safe(proposal.fleet, proposal.order)
  claim honors(fleet, proposal)

  // A widened range only gains a bridge's number, which none of the user's releases has.
  prove every caller: Pin {
    every callee: Pin { allows_no_more(fleet, proposal, caller, callee) }
  }
}

spec fn allows_no_more(fleet: Fleet, proposal: Proposal, caller: Pin, callee: Pin) -> Bool {
  calling = moved(proposal.bridges, caller.service, caller.release)
  called = moved(proposal.bridges, callee.service, callee.release)
  not is_listed(fleet, caller.service, caller.release)
    or not is_listed(fleet, callee.service, callee.release)
    or not may_call(proposal.fleet, caller.service, calling, callee.service, called)
    or may_call(fleet, caller.service, caller.release, callee.service, callee.release)
}
