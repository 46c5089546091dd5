// Chooses where the bridge releases go.
//
// It adds bridges that work with everything to one stuck group after another, until the fleet has a
// safe order. It then takes away those that the order can do without.
import ./asked_gaps
import ./clashes { Clashes }
import ./dead_ends { DeadEnd }
import ./deadlocks { Deadlock, stuck_pairs }
import ./fleets { Fleet, Pin }
import ./site_ranks
import ./trials { Trial }

pub data Choice {
  deadlocks: List<Deadlock>,
  // the release that each bridge follows, with at most one for a stretch, and a service's oldest
  // first
  sites: List<Pin>,
}

// Both ends of the rollout have to be supported, and each required release has to be able to run.
pub fn choose(fleet: Fleet, clashes: Clashes, take known: List<DeadEnd>) -> Choice {
  var trial = Trial(fleet, clashes, known), found = List<Deadlock>(), candidates = List<Pin>()
  while trial.stuck_group() is some(group) {
    rest = copy trial.members
    var added = List<Pin>()
    if group.all(service => clashes.required[service].is_empty()) {
      deadlock = deadlocks.among(clashes, group)
      added.push(site_ranks.best_in_cycle(fleet, clashes, rest, deadlock))
      trial.add_bridge(added[0])
      found.push_unique(deadlock)
    } else {
      // Without the bridges that it has so far, fewer of its members may be stuck.
      var listed_ends = List<DeadEnd>()
      found.push_unique(deadlocks.find(clashes, group, edit listed_ends) else panic("it's stuck"))
      added = mend(fleet, clashes, edit trial, group)
    }

    for service in Set.of(added.map(site => site.service)) {
      for pair in stuck_pairs(clashes, rest, service) { found.push_unique(pair) }
    }

    candidates.append(added)
  }

  // In a trial, any of a service's bridges will do for a required release that needs an unlisted
  // version. So the stretch where that version belongs gets one too, and is the last to lose it.
  missing = asked_gaps.missing_versions(fleet)
  for gap in missing {
    if trial.has_bridge(gap) { continue }
    trial.add_bridge(gap)
    candidates.push(gap)
  }

  // A later choice may have broken an earlier deadlock too.
  var kept = Set<Pin>()
  for site in candidates.sorted_by(pin => fleet.stretch(pin).any(gap => missing.has(gap))) {
    trial.remove_bridge(site)
    if trial.stuck_among(trial.members) is not none {
      trial.add_bridge(site)
      kept.add(site)
    }
  }

  by_service = candidates.filter(site => kept.has(site)).group_by(site => site.service).values()
  Choice {
    deadlocks: found,
    sites: by_service.flat_map(own => own.sorted_by(site => site.release)),
  }
}

// Frees a group that has required releases, and returns the sites of the bridges that it adds. It
// may take several, and a bridge may not help, so it adds the best until they're enough.
fn mend(fleet: Fleet, clashes: Clashes, edit trial: Trial, group: [Int]) -> List<Pin> {
  pairs = Map.of(group, service => (service, stuck_pairs(clashes, trial.members, service).size))
  var tried = List<Pin>()
  while trial.stuck_among(group) is some(stuck) {
    gaps = stuck.flat_map(service => clashes.gaps(service)).filter(gap => not trial.has_bridge(gap))
    site = site_ranks.best_gap(fleet, trial, stuck, pairs, gaps)
    trial.add_bridge(site)
    tried.push(site)
  }

  // The last to be tried are the least welcome. One that has to stay is placed again, now that the
  // others let the group get as far as the point where it's needed.
  var kept = List<Pin>()
  for site in reverse tried {
    trial.remove_bridge(site)
    stuck = trial.stuck_among(group) else continue
    placed = site_ranks.best_gap(fleet, trial, stuck, pairs, fleet.stretch(site))
    trial.add_bridge(placed)
    kept.push(placed)
  }

  kept
}
