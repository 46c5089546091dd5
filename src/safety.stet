// What it means for an order of upgrades to be safe, and a check that's proved to enforce it.
import ./fleets { BadCall, Fleet, Pin, Upgrade }

pub spec fn is_listed(fleet: Fleet, service: Int, release: Int) -> Bool {
  0 <= service < fleet.services.size and 0 <= release < fleet.services[service].releases.size
}

// If this release of the caller calls the callee, its range admits that release of the callee.
pub spec fn may_call(fleet: Fleet, caller: Int, calling: Int, callee: Int, called: Int) -> Bool {
  is_listed(fleet, caller, calling)
    and is_listed(fleet, callee, called)
    and every call in fleet.services[caller].releases[calling].calls {
      if call.service == callee {
        call.range.admits(fleet.services[callee].releases[called].version)
      }
    }
}

// The release that a service runs once the first `done` upgrades are over.
pub spec fn running(order: [Upgrade], done: Int, service: Int) -> Int {
  if done <= 0 or done > order.size { return 0 }
  if order[done - 1].service == service {
    order[done - 1].to
  } else {
    running(order, done - 1, service)
  }
}

// Whether a release has live copies during the upgrade after the first `done`, or at the very end.
pub spec fn is_live(order: [Upgrade], done: Int, service: Int, release: Int) -> Bool {
  release == running(order, done, service)
    or (0 <= done < order.size and order[done].service == service and order[done].to == release)
}

// Rule 1 of NOTES.md, at one point in the order.
pub spec fn is_supported_at(fleet: Fleet, order: [Upgrade], done: Int) -> Bool {
  every caller in 0..fleet.services.size {
    every callee in 0..fleet.services.size {
      every calling: Int {
        every called: Int {
          if is_live(order, done, caller, calling) and is_live(order, done, callee, called) {
            may_call(fleet, caller, calling, callee, called)
          }
        }
      }
    }
  }
}

pub spec fn moves_forward_at(fleet: Fleet, order: [Upgrade], done: Int) -> Bool {
  0 <= done < order.size
    and is_listed(fleet, order[done].service, order[done].to)
    and order[done].from == running(order, done, order[done].service)
    and order[done].from < order[done].to
}

pub spec fn must_run(fleet: Fleet, service: Int, release: Int) -> Bool {
  is_listed(fleet, service, release)
    and 0 < release < fleet.services[service].releases.size - 1
    and fleet.services[service].releases[release].is_marked
}

// One of the upgrades takes the service to this release.
pub spec fn stops_at(order: [Upgrade], service: Int, release: Int) -> Bool {
  any upgrade in order { upgrade.service == service and upgrade.to == release }
}

// Rule 8 of NOTES.md, for required releases.
pub spec fn runs_all_required(fleet: Fleet, order: [Upgrade]) -> Bool {
  every service in 0..fleet.services.size {
    every release in 0..fleet.services[service].releases.size {
      if must_run(fleet, service, release) { stops_at(order, service, release) }
    }
  }
}

// Rules 1 and 2 of NOTES.md, and rule 8 for required releases.
pub spec fn is_safe(fleet: Fleet, order: [Upgrade]) -> Bool {
  (every done in 0..order.size + 1 { is_supported_at(fleet, order, done) })
    and (every done in 0..order.size { moves_forward_at(fleet, order, done) })
    and runs_all_required(fleet, order)
    and every service in 0..fleet.services.size {
      running(order, order.size, service) == fleet.services[service].releases.size - 1
    }
}

// A service never goes back, so no upgrade of a safe order jumps over a required release.
pub proof fn never_skips(fleet: Fleet, order: [Upgrade], done: Int, release: Int) {
  require is_safe(fleet, order), 0 <= done < order.size
  require must_run(fleet, order[done].service, release)
  claim not order[done].from < release < order[done].to

  service = order[done].service
  prove every at in 0..order.size {
    if order[at].service == service { not order[done].from < order[at].to < order[done].to }
  } by {
    if at < done { never_goes_back(fleet, order, service, at + 1, done) }
    if at > done { never_goes_back(fleet, order, service, done + 1, at) }
  }
}

proof fn never_goes_back(fleet: Fleet, order: [Upgrade], service: Int, earlier: Int, later: Int) {
  require every done in 0..order.size { moves_forward_at(fleet, order, done) }
  require 0 <= earlier <= later <= order.size
  claim running(order, earlier, service) <= running(order, later, service)
  decreases later

  if earlier < later { never_goes_back(fleet, order, service, earlier, later - 1) }
}

// Whether one release works with another, which it does if it never calls that service.
pub fn accepts(fleet: Fleet, caller: Pin, callee: Pin) -> Bool {
  claim result == may_call(fleet, caller.service, caller.release, callee.service, callee.release)

  version = fleet.release(callee).version
  fleet.release(caller).calls
    .all(call => call.service != callee.service or call.range.admits(version))
}

// A state has the release that each service runs.
spec fn is_state(fleet: Fleet, state: [Int]) -> Bool {
  state.size == fleet.services.size
    and every service in 0..state.size { is_listed(fleet, service, state[service]) }
}

spec fn is_supported(fleet: Fleet, state: [Int]) -> Bool {
  every caller in 0..state.size {
    every callee in 0..state.size {
      may_call(fleet, caller, state[caller], callee, state[callee])
    }
  }
}

fn check_state(fleet: Fleet, state: [Int]) -> Bool {
  proved require is_state(fleet, state)
  claim if result { is_supported(fleet, state) }

  every caller in 0..state.size {
    fleet.services[caller].releases[state[caller]].calls.all(call => {
      call.range.admits(fleet.services[call.service].releases[state[call.service]].version)
    })
  }
}

fn check_required(fleet: Fleet, order: [Upgrade]) -> Bool {
  claim if result { runs_all_required(fleet, order) }

  every service in 0..fleet.services.size {
    every release in 0..fleet.services[service].releases.size {
      not fleet.is_required(Pin { service, release })
        or order.any(upgrade => upgrade.service == service and upgrade.to == release)
    }
  }
}

pub fn check_order(fleet: Fleet, order: [Upgrade]) -> Bool {
  claim if result { is_safe(fleet, order) }

  var state = List.filled(fleet.services.size, 0)
  if fleet.services.any(service => service.releases.is_empty()) { return false }
  if not check_required(fleet, order) or not check_state(fleet, state) { return false }
  for done, upgrade in order {
    invariant is_state(fleet, state) and is_supported(fleet, state)
    invariant every service in 0..state.size { state[service] == running(order, done, service) }
    invariant every earlier in 0..done { is_supported_at(fleet, order, earlier) }

    if state.get(upgrade.service) != upgrade.from { return false }
    if not upgrade.from < upgrade.to <= fleet.target(upgrade.service) { return false }

    // The states on either side cover the mixed period, except for calls between old and new
    // copies.
    state[upgrade.service] = upgrade.to
    if not check_state(fleet, state) { return false }
    if not accepts(fleet, upgrade.before(), upgrade.after()) { return false }
    if not accepts(fleet, upgrade.after(), upgrade.before()) { return false }
  }

  every service in 0..state.size { state[service] == fleet.target(service) }
}

// Rule 8 of NOTES.md, for avoided releases. The order is for `planned`, which is the fleet with any
// bridges. Releases are compared by number, since that's all that the user is told.
pub spec fn runs_none_avoided(fleet: Fleet, planned: Fleet, order: [Upgrade]) -> Bool {
  every service, listed in fleet.services {
    every avoided in listed.avoided {
      every done in 0..order.size + 1 {
        every release: Int {
          if is_live(order, done, service, release) and is_listed(planned, service, release) {
            planned.services[service].releases[release].version.rank != avoided.version.rank
          }
        }
      }
    }
  }
}

pub fn check_avoided(fleet: Fleet, planned: Fleet) -> Bool {
  claim if result {
    every order: List<Upgrade> { runs_none_avoided(fleet, planned, order) }
  }

  every service, listed in fleet.services {
    not planned.services[service].releases.any(release => listed.avoids(release.version))
  }
}

pub spec fn current_state(fleet: Fleet) -> [Int] { fleet.services.map(_ => 0) }

pub spec fn target_state(fleet: Fleet) -> [Int] {
  fleet.services.map(service => service.releases.size - 1)
}

spec fn runs_in(fleet: Fleet, state: [Int], pin: Pin) -> Bool {
  is_listed(fleet, pin.service, pin.release) and state.get(pin.service) == pin.release
}

// A call is named if, and only if, both of its releases run in this state and it's unsupported.
pub spec fn names_unsupported(fleet: Fleet, state: [Int], named: [BadCall]) -> Bool {
  every call: BadCall { named.has(call) == is_unsupported_in(fleet, state, call) }
}

spec fn is_unsupported_in(fleet: Fleet, state: [Int], call: BadCall) -> Bool {
  BadCall { caller, callee } = call
  runs_in(fleet, state, caller)
    and runs_in(fleet, state, callee)
    and not may_call(fleet, caller.service, caller.release, callee.service, callee.release)
}

// The calls that are unsupported among the current versions, and among the targets.
pub fn bad_calls_at_ends(fleet: Fleet) -> (List<BadCall>, List<BadCall>) {
  claim names_unsupported(fleet, current_state(fleet), result.0)
  claim names_unsupported(fleet, target_state(fleet), result.1)
  claim if not result.0.is_empty() or not result.1.is_empty() {
    every order: List<Upgrade> { not is_safe(fleet, order) }
  }

  current = fleet.services.map(_ => 0)
  targets = fleet.services.map(service => service.releases.size - 1)
  prove every order: List<Upgrade> {
    if is_safe(fleet, order) {
      is_supported(fleet, current) and is_supported(fleet, targets)
    }
  } by {
    if is_safe(fleet, order) {
      passes_through(fleet, order, 0, current)
      passes_through(fleet, order, order.size, targets)
    }
  }

  (bad_calls(fleet, current), bad_calls(fleet, targets))
}

proof fn passes_through(fleet: Fleet, order: [Upgrade], done: Int, state: [Int]) {
  require is_supported_at(fleet, order, done), state.size == fleet.services.size
  require every service in 0..state.size { state[service] == running(order, done, service) }
  claim is_supported(fleet, state)
}

pub fn bad_calls(fleet: Fleet, state: [Int]) -> List<BadCall> {
  claim names_unsupported(fleet, state, result)
  claim result.is_empty() or not is_supported(fleet, state)

  var found = List<BadCall>()
  for service, release in state {
    invariant has_all_before(fleet, state, service, found)

    caller = Pin { service, release }
    calls = fleet.release(caller).calls
    for done, call in calls {
      invariant every bad in found { is_unsupported_in(fleet, state, bad) }
      invariant every earlier in calls[..done] {
        every bad: BadCall {
          if bad.caller == caller and bad.callee.service == earlier.service {
            found.has(bad) or not is_unsupported_in(fleet, state, bad)
          }
        }
      }

      callee = Pin { service: call.service, release: state[call.service] }
      if not accepts(fleet, caller, callee) { found.push(BadCall { caller, callee }) }
    }
  }

  found
}

spec fn has_all_before(fleet: Fleet, state: [Int], service: Int, found: [BadCall]) -> Bool {
  every bad: BadCall {
    if bad.caller.service < service and is_unsupported_in(fleet, state, bad) { found.has(bad) }
  }
}
