// Which place is preferred for a stuck group's next bridge.
//
// Callers come first, since a bridge can bring wider ranges of its own, but a caller's range would
// have to be changed. Ranks are compared by their fields from the top, where true and larger win.
// The first place wins a tie.
import ./asked_gaps
import ./clashes { Clashes }
import ./deadlocks { Deadlock, stuck_pairs }
import ./fleets { BadCall, Fleet, Pin }
import ./trials { Trial }

// A service's rank in a group that has no required release.
type CycleRank {
  is_accepted: Bool,  // No wait comes from a call to it.
  leads_cycle: Bool,  // It rejects another in the cycle, and no other in the cycle rejects it.
  pair_count: Int,    // the neighbors that it's stuck with, taking one at a time
}

CycleRank is Ordered

// The best site in the deadlock's cycle. Only the `others` count as neighbors.
pub fn best_in_cycle(fleet: Fleet, clashes: Clashes, others: [Int], deadlock: Deadlock) -> Pin {
  causes = deadlock.waits.map(wait => wait.cause(fleet))
  leaders = leaders_of(deadlock.cycle, causes)
  deadlock.cycle.max_by(pin => CycleRank {
    is_accepted: not causes.any(cause => cause.callee.service == pin.service),
    leads_cycle: leaders.has(pin.service),
    pair_count: stuck_pairs(clashes, others, pin.service).size,
  }) else panic("a cycle has a service")
}

// A gap's rank in a group that has required releases. The waits are those at its patient
// standstill.
type GapRank {
  is_caller: Bool,             // Its service calls another in the group.
  is_accepted: Bool,           // No wait comes from a call to its service.
  is_asked_for: Bool,          // A wait comes from a required release that needs a version there.
  is_accepted_or_leads: Bool,  // Among the services that aren't accepted, a cycle's leader wins.
  nearness: Int,               // minus its distance from the release at the standstill
  pair_count: Int,             // the neighbors that its service is stuck with, taking one at a time
}

GapRank is Ordered

// The best of these gaps, for services that are `stuck` in the trial.
pub fn best_gap(
  fleet: Fleet,
  trial: Trial,
  stuck: [Int],
  pair_counts: Map<Int, Int>,
  gaps: [Pin],
) -> Pin {
  (state, waits) = trial.patient_standstill(stuck)
  running = Map.of(state, pin => (pin.service, pin.release))
  causes = waits.map(wait => wait.cause(fleet))
  by_callee = causes.group_by(cause => cause.callee.service)
  leaders = leaders_of(deadlocks.cycle_in(state, waits), causes)
  callers = Set.of(stuck.filter(service => {
    fleet.services[service].callees().any(callee => callee != service and running.has(callee))
  }))

  gaps.max_by(gap => {
    rejections = by_callee.get(gap.service) else []
    GapRank {
      is_caller: callers.has(gap.service),
      is_accepted: rejections.is_empty(),
      is_asked_for: asked_gaps.is_asked_for(fleet, rejections, gap),
      is_accepted_or_leads: rejections.is_empty() or leaders.has(gap.service),
      nearness: -(gap.release - running[gap.service]).abs(),
      pair_count: pair_counts[gap.service],
    }
  }) else panic("a group with a bridge in every stretch isn't stuck")
}

// The services in a cycle that reject another in it, and aren't rejected by another in it.
fn leaders_of(cycle: [Pin], causes: [BadCall]) -> Set<Int> {
  members = Set.of(cycle.map(pin => pin.service))
  calls = causes
    .map(cause => (cause.caller.service, cause.callee.service))
    .filter(((caller, callee)) => caller != callee and members.has(caller) and members.has(callee))
  Set.of(calls.map(call => call.0)).difference(Set.of(calls.map(call => call.1)))
}
