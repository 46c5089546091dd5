// Decides what to tell the user. The search only proposes an answer, and a proved check confirms
// it.
import ./amendments { honors, is_amendment }
import ./bridge_sites
import ./bridges { Proposal }
import ./clashes { Clashes }
import ./dead_ends { DeadEnd }
import ./deadlocks { Deadlock }
import ./fleets { BadCall, Fleet, Pin, Upgrade }
import ./obstacles { Obstacle, names_obstacles }
import ./safety { current_state, is_safe, names_unsupported, runs_none_avoided, target_state }
import ./search
import ./stops

pub type Verdict =
  | safe(List<Upgrade>)
  | unsupported(now: List<BadCall>, at_target: List<BadCall>)
  | unrunnable(List<Obstacle>)
  | stuck(List<Deadlock>, Proposal)

pub fn plan(fleet: Fleet) -> Verdict {
  claim if result is :safe(order) { is_safe(fleet, order) }
  claim if result is :stuck(_, proposal) {
    is_amendment(fleet, proposal) and is_safe(proposal.fleet, proposal.order)
  }

  claim if result is :stuck(_, proposal) { honors(fleet, proposal) }
  claim if result is not :safe(_) {
    every order: List<Upgrade> { not is_safe(fleet, order) }
  }

  claim if result is :safe(order) { runs_none_avoided(fleet, fleet, order) }
  claim if result is :stuck(_, proposal) {
    runs_none_avoided(fleet, proposal.fleet, proposal.order)
  }

  // Every call that's unsupported at either end is named, whatever the verdict, and no other is.
  claim match result {
    :unsupported(at_start, at_end) => names_unsupported(fleet, current_state(fleet), at_start)
      and names_unsupported(fleet, target_state(fleet), at_end)
    :safe(_) | :unrunnable(_) | :stuck(_, _) => names_unsupported(fleet, current_state(fleet), [])
      and names_unsupported(fleet, target_state(fleet), [])
  }

  // Otherwise, so is every call that keeps a required release from ever running.
  claim match result {
    :unsupported(_, _) => true
    :unrunnable(named) => not named.is_empty() and names_obstacles(fleet, named)
    :safe(_) | :stuck(_, _) => names_obstacles(fleet, [])
  }

  (now, at_target) = safety.bad_calls_at_ends(fleet)
  if not now.is_empty() or not at_target.is_empty() { return :unsupported(now, at_target) }

  in_the_way = obstacles.find(fleet)
  if not in_the_way.is_empty() {
    proof obstacles.rules_out_every_order(fleet, in_the_way[0])
    return :unrunnable(in_the_way)
  }

  clashes = Clashes(fleet)
  var ends = List<DeadEnd>()
  match search.find_order(clashes, clashes.services(), edit ends) {
    :found(found) => {
      order = stops.without_needless(clashes, found)
      if not safety.check_order(fleet, order) { panic("the order that was found isn't safe") }
      if not safety.check_avoided(fleet, fleet) { panic("an avoided release wasn't left out") }
      :safe(order)
    }
    :impossible(_) => {
      if not dead_ends.check_impossible(fleet, ends) { panic("the search gave up too soon") }
      choice = bridge_sites.choose(fleet, clashes, ends)
      proposal = bridges.propose(fleet, choice.sites)
      if not amendments.check(fleet, proposal) { panic("the fleet wasn't amended as advised") }
      if not safety.check_order(proposal.fleet, proposal.order) { panic("the bridges don't work") }
      if not safety.check_avoided(fleet, proposal.fleet) { panic("an avoided release is advised") }
      proof amendments.does_no_harm(fleet, proposal)
      :stuck(choice.deadlocks, proposal)
    }
  }
}
