// Finds the required releases that can never run, whatever the order, and whatever bridges are
// built.
import ./fleets { BadCall, Fleet, Pin, Upgrade }
import ./safety { is_listed, is_live, is_safe, may_call, must_run, running }

// A call that's unsupported whenever this required release is live.
pub data Obstacle { required: Pin, call: BadCall }

// The only release of a service that isn't being upgraded.
spec fn is_fixed(fleet: Fleet, pin: Pin) -> Bool {
  is_listed(fleet, pin.service, pin.release) and fleet.services[pin.service].releases.size == 1
}

spec fn is_obstacle(fleet: Fleet, obstacle: Obstacle) -> Bool {
  Obstacle { required, call: BadCall { caller, callee } } = obstacle
  must_run(fleet, required.service, required.release)
    and not may_call(fleet, caller.service, caller.release, callee.service, callee.release)
    and ((caller == required and callee == required)
      or (caller == required and is_fixed(fleet, callee))
      or (callee == required and is_fixed(fleet, caller)))
}

pub spec fn names_obstacles(fleet: Fleet, named: [Obstacle]) -> Bool {
  every obstacle: Obstacle { named.has(obstacle) == is_obstacle(fleet, obstacle) }
}

// They come by service, and then oldest release first.
pub fn find(fleet: Fleet) -> List<Obstacle> {
  claim names_obstacles(fleet, result)

  var found = List<Obstacle>()
  for service in 0..fleet.services.size {
    for release in 0..fleet.services[service].releases.size {
      invariant every obstacle: Obstacle {
        found.has(obstacle)
          == (is_obstacle(fleet, obstacle)
            and (obstacle.required.service < service
              or (obstacle.required.service == service and obstacle.required.release < release)))
      }

      pin = Pin { service, release }
      if fleet.is_required(pin) { found.append(obstacles_to(fleet, pin)) }
    }
  }

  found
}

fn obstacles_to(fleet: Fleet, required: Pin) -> List<Obstacle> {
  proved require must_run(fleet, required.service, required.release)
  claim every obstacle: Obstacle {
    result.has(obstacle) == (obstacle.required == required and is_obstacle(fleet, obstacle))
  }

  var state = fleet.services.map(_ => 0)
  state[required.service] = required.release
  unsupported = safety.bad_calls(fleet, state)
  prove every obstacle: Obstacle {
    if obstacle.required == required and is_obstacle(fleet, obstacle) {
      unsupported.has(obstacle.call)
    }
  }

  unsupported
    .filter(call => call.caller == required or call.callee == required)
    .filter(call => call.caller == required or fleet.target(call.caller.service) == 0)
    .filter(call => call.callee == required or fleet.target(call.callee.service) == 0)
    .map(call => Obstacle { required, call })
}

pub proof fn rules_out_every_order(fleet: Fleet, obstacle: Obstacle) {
  require is_obstacle(fleet, obstacle)
  claim every order: List<Upgrade> { not is_safe(fleet, order) }

  prove every order: List<Upgrade> { not is_safe(fleet, order) } by {
    prove every done in 0..order.size {
      not arrives_safely(fleet, order, done, obstacle.required)
    } by {
      never_arrives(fleet, obstacle, order, done)
    }
  }
}

spec fn arrives_safely(fleet: Fleet, order: [Upgrade], done: Int, pin: Pin) -> Bool {
  0 <= done < order.size
    and order[done].service == pin.service
    and order[done].to == pin.release
    and safety.is_supported_at(fleet, order, done)
}

// Both ends of the call are live during the upgrade to the required release.
proof fn never_arrives(fleet: Fleet, obstacle: Obstacle, order: [Upgrade], done: Int) {
  require is_obstacle(fleet, obstacle)
  claim not arrives_safely(fleet, order, done, obstacle.required)

  BadCall { caller, callee } = obstacle.call
  if arrives_safely(fleet, order, done, obstacle.required) {
    prove is_live(order, done, caller.service, running(order, done, caller.service))
    prove is_live(order, done, callee.service, running(order, done, callee.service))
    prove is_live(order, done, caller.service, caller.release)
    prove is_live(order, done, callee.service, callee.release)
  }
}
