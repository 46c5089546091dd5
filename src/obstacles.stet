// Finds the required releases that can never run, whatever the order, and whatever bridges are
// built.
import ./fleets { BadCall, Fleet, Pin, Upgrade }
import ./safety { is_listed, is_safe, may_call, must_run }

// A call that's unsupported whenever this required release is live.
pub data Obstacle { required: Pin, call: BadCall }

// The only release of a service that isn't being upgraded.
spec fn is_fixed(fleet: Fleet, pin: Pin) -> Bool {
  is_listed(fleet, pin.service, pin.release) and fleet.services[pin.service].releases.size == 1
}

spec fn is_obstacle(fleet: Fleet, obstacle: Obstacle) -> Bool {
  Obstacle { required, call: BadCall { caller, callee } } = obstacle
  must_run(fleet, required.service, required.release)
    and not may_call(fleet, caller.service, caller.release, callee.service, callee.release)
    and ((caller == required and callee == required)
      or (caller == required and is_fixed(fleet, callee))
      or (callee == required and is_fixed(fleet, caller)))
}

pub spec fn names_obstacles(fleet: Fleet, named: [Obstacle]) -> Bool {
  every obstacle: Obstacle { named.has(obstacle) == is_obstacle(fleet, obstacle) }
}

// They come by service, and then oldest release first.
pub fn find(fleet: Fleet) -> List<Obstacle> {
  claim names_obstacles(fleet, result)

  var found = List<Obstacle>()
  for service in 0..fleet.services.size {
    for pin in fleet.pins(service) {
      if fleet.is_required(pin) { found.append(obstacles_to(fleet, pin)) }
    }
  }

  found
}

fn obstacles_to(fleet: Fleet, required: Pin) -> List<Obstacle> {
  proved require must_run(fleet, required.service, required.release)
  claim every obstacle: Obstacle {
    result.has(obstacle) == (obstacle.required == required and is_obstacle(fleet, obstacle))
  }

  var state = fleet.services.map(_ => 0)
  state[required.service] = required.release
  safety.bad_calls(fleet, state)
    .filter(call => call.caller == required or call.callee == required)
    .filter(call => call.caller == required or fleet.target(call.caller.service) == 0)
    .filter(call => call.callee == required or fleet.target(call.callee.service) == 0)
    .map(call => Obstacle { required, call })
}

pub proof fn rules_out_every_order(fleet: Fleet, obstacle: Obstacle) {
  require is_obstacle(fleet, obstacle)
  claim every order: List<Upgrade> { not is_safe(fleet, order) }
}
