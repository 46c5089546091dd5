// Finds the services that are stuck, and the cycle in which they wait for each other.
import ./clashes { Clashes }
import ./dead_ends { DeadEnd }
import ./fleets { BadCall, Fleet, Pin }
import ./safety
import ./search

// A release can't be rolled out, because it clashes with one that's live.
pub data Wait { blocked: Pin, blocker: Pin }

pub fn Wait.cause(self, fleet: Fleet) -> BadCall {
  Wait { blocked, blocker } = self
  for (caller, callee) in [(blocked, blocker), (blocker, blocked), (blocked, blocked)] {
    if not safety.accepts(fleet, caller, callee) { return BadCall { caller, callee } }
  }

  panic("every clash comes from a call")
}

// A group of services that has no safe order even by itself, but has one without any one member.
pub data Deadlock {
  state: List<Pin>,   // where the members are, once they've upgraded until none can
  waits: List<Wait>,  // one for each of their later releases
  cycle: List<Pin>,   // each waits for the next, and the last for the first
}

// Returns none if these services have a safe order. Their targets have to work together.
pub fn find(clashes: Clashes, services: [Int], edit known: List<DeadEnd>) -> Deadlock? {
  :impossible(end) = search.find_order(clashes, services, edit known) else return none
  var members = end.services()
  for suspect in reverse end.services() {
    if not members.has(suspect) { continue }
    others = members.filter(service => service != suspect)
    if search.find_order(clashes, others, edit known) is :impossible(smaller) {
      members = smaller.services()
    }
  }

  state = search.standstill(clashes, members)
  waits = state.flat_map(pin => waits_of(clashes, state, pin))
  Deadlock { state, waits, cycle: cycle_in(clashes, state, waits) }
}

fn waits_of(clashes: Clashes, state: [Pin], pin: Pin) -> List<Wait> {
  var waits = List<Wait>()
  for release in pin.release + 1..=clashes.target(pin.service) {
    blocked = Pin { service: pin.service, release }
    blocker = state.first_where(live => clashes.has(blocked, live))
      else panic("at a standstill, every upgrade is blocked")
    waits.push(Wait { blocked, blocker })
  }

  waits
}

// The targets work together, so what blocks a target hasn't finished either. Following the waits
// therefore always comes round to a service again, if only by its waiting for its own old copies.
fn cycle_in(clashes: Clashes, state: [Pin], waits: [Wait]) -> List<Pin> {
  var path = List<Pin>()
  var pin = state.first_where(live => not clashes.is_target(live)) else panic("one is stuck")
  loop {
    if path.find(pin) is some(start) { return path[start..] }
    path.push(pin)
    for_another = waits.first_where(wait => {
      wait.blocked.service == pin.service
        and wait.blocker != pin
        and not clashes.is_target(wait.blocker)
    })

    if for_another is some(wait) { pin = wait.blocker }
  }
}
