// Finds the services that are stuck, and any cycle in which they wait for each other.
import ./clashes { Clashes }
import ./dead_ends { DeadEnd }
import ./fleets { BadCall, Fleet, Pin }
import ./safety
import ./search

// A release can't be rolled out, because it clashes with one that's live.
pub data Wait { blocked: Pin, blocker: Pin }

pub fn Wait.cause(self, fleet: Fleet) -> BadCall {
  Wait { blocked, blocker } = self
  for (caller, callee) in [(blocked, blocker), (blocker, blocked), (blocked, blocked)] {
    if not safety.accepts(fleet, caller, callee) { return BadCall { caller, callee } }
  }

  panic("every clash comes from a call")
}

// A group of services that has no safe order even by itself, but has one without any one member.
pub data Deadlock {
  state: List<Pin>,   // the members' standstill
  waits: List<Wait>,  // one for each of their later releases, up to the next that's required
  // each waits for the next, and the last for the first. It's empty if there's none
  cycle: List<Pin>,
}

// If the waits form no cycle, they end at a required release that a finished service blocks.
pub fn Deadlock.wait_for_finished(self, fleet: Fleet) -> Wait {
  @waits.first_where(wait => {
    fleet.is_required(wait.blocked) and wait.blocker.release == fleet.target(wait.blocker.service)
  }) else panic("nothing that has finished blocks a target")
}

// Returns none if these services have a safe order. Their targets have to work together.
pub fn find(clashes: Clashes, services: [Int], edit known: List<DeadEnd>) -> Deadlock? {
  among(clashes, try stuck_group(clashes, services, edit known))
}

// The members of the deadlock that `find` would return.
pub fn stuck_group(clashes: Clashes, services: [Int], edit known: List<DeadEnd>) -> List<Int>? {
  :impossible(end) = search.find_order(clashes, services, edit known) else return none
  var members = end.services()
  for suspect in reverse end.services() {
    if not members.has(suspect) { continue }
    others = members.filter(service => service != suspect)
    if search.find_order(clashes, others, edit known) is :impossible(smaller) {
      members = smaller.services()
    }
  }

  members
}

// The deadlocks between this service and just one of the others.
pub fn stuck_pairs(clashes: Clashes, others: [Int], service: Int) -> List<Deadlock> {
  var known = List<DeadEnd>()
  clashes.neighbors[service].keys()
    .filter(neighbor => others.has(neighbor))
    .filter_map(neighbor => find(clashes, [service, neighbor], edit known))
    .filter(deadlock => deadlock.state.size == 2)
}

// The deadlock of a stuck group. If its waits form no cycle, a service may just have finished too
// soon, so the members are patient for as long as any of them can move.
pub fn among(clashes: Clashes, members: [Int]) -> Deadlock {
  hasty = deadlock_at(clashes, search.standstill(clashes, members))
  if not hasty.cycle.is_empty() { return hasty }
  patient = search.patient_standstill(clashes, members)
  deadlock_at(clashes, search.standstill_from(clashes, patient))
}

fn deadlock_at(clashes: Clashes, take state: List<Pin>) -> Deadlock {
  waits = state.flat_map(pin => waits_of(clashes, state, pin))
  Deadlock { state, waits, cycle: cycle_in(state, waits) }
}

// Why the service can't go on from `pin`. Each wait is for the first of `blockers` that clashes.
pub fn waits_of(clashes: Clashes, blockers: [Pin], pin: Pin) -> List<Wait> {
  var waits = List<Wait>()
  for release in pin.release + 1..=clashes.reach(pin.service, pin.release) {
    blocked = Pin { service: pin.service, release }
    blocker = blockers.first_where(other => clashes.has(blocked, other))
      else panic("at a standstill, every upgrade is blocked")
    waits.push(Wait { blocked, blocker })
  }

  waits
}

// Follows the waits until they come round to a service again, if only by its waiting for its own
// copies, and turns back where they lead to none. What blocks a target hasn't finished either, so
// only a required release can leave them without a cycle.
pub fn cycle_in(state: [Pin], waits: [Wait]) -> List<Pin> {
  var path = List<Pin>(), ruled_out = Set<Pin>()
  loop {
    if path.is_empty() {
      path.push(state.first_where(live => not ruled_out.has(live)) else return [])
    }

    pin = path[path.size - 1]
    blockers = waits
      .filter(wait => wait.blocked.service == pin.service and not ruled_out.has(wait.blocker))
      .map(wait => wait.blocker)
    if blockers.is_empty() {
      ruled_out.add(pin)
      _ = path.pop()
      continue
    }

    next = blockers.first_where(blocker => blocker != pin) else pin
    if path.find(next) is some(start) { return path[start..] }
    path.push(next)
  }
}
