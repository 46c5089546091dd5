// Chooses where the bridge releases go.
//
// It adds bridges that work with everything to one stuck group after another, until the fleet has a
// safe order. It then takes away those that the order can do without. site_ranks.stet has the order
// of preference among places, and asked_gaps.stet has how a required release can ask for one.
import ./asked_gaps
import ./clashes { Clashes }
import ./dead_ends { DeadEnd }
import ./deadlocks { Deadlock, stuck_pairs }
import ./fleets { Fleet, Pin }
import ./site_ranks
import ./trials { Trial }

pub data Choice {
  deadlocks: List<Deadlock>,
  // the release that each bridge follows, with at most one for a stretch, and a service's oldest
  // first
  sites: List<Pin>,
}

// Both ends of the rollout have to be supported, and each required release has to be able to run.
pub fn choose(fleet: Fleet, clashes: Clashes, take known: List<DeadEnd>) -> Choice {
  var trial = Trial(fleet, clashes, known)
  (found, freeing) = free_every_group(fleet, clashes, edit trial)
  missing = asked_gaps.missing_versions(fleet)
  candidates = freeing + add_for_missing(edit trial, missing)
  needed = prune(fleet, edit trial, candidates, missing)
  Choice { deadlocks: found, sites: by_service(needed) }
}

// Adds bridges until nothing is stuck. Returns the deadlocks to show, and the bridges' sites.
fn free_every_group(
  fleet: Fleet,
  clashes: Clashes,
  edit trial: Trial,
) -> (List<Deadlock>, List<Pin>) {
  var found = List<Deadlock>(), sites = List<Pin>()
  while trial.stuck_group() is some(group) {
    others = copy trial.members
    (deadlock, added) = if group.all(service => clashes.required[service].is_empty()) {
      free_without_required(fleet, clashes, edit trial, group)
    } else {
      free_with_required(fleet, clashes, edit trial, group)
    }

    // The new bridges may free their services from other neighbors too, which won't be found later.
    found.push_unique(deadlock)
    for service in Set.of(added.map(site => site.service)) {
      for pair in stuck_pairs(clashes, others, service) { found.push_unique(pair) }
    }

    sites.append(added)
  }

  (found, sites)
}

// If no member has a required release, one bridge anywhere in the cycle frees the group.
fn free_without_required(
  fleet: Fleet,
  clashes: Clashes,
  edit trial: Trial,
  group: [Int],
) -> (Deadlock, List<Pin>) {
  deadlock = deadlocks.among(clashes, group)
  site = site_ranks.best_in_cycle(fleet, clashes, trial.members, deadlock)
  trial.add_bridge(site)
  (deadlock, [site])
}

// Otherwise it may take several, and a bridge may not help, so this adds the best until they're
// enough.
fn free_with_required(
  fleet: Fleet,
  clashes: Clashes,
  edit trial: Trial,
  group: [Int],
) -> (Deadlock, List<Pin>) {
  // Without the bridges that it has so far, fewer of its members may be stuck.
  var listed_ends = List<DeadEnd>()
  deadlock = deadlocks.find(clashes, group, edit listed_ends) else panic("it's stuck")

  pair_counts =
    Map.of(group, service => (service, stuck_pairs(clashes, trial.members, service).size))
  var tried = List<Pin>()
  while trial.stuck_among(group) is some(stuck) {
    gaps = stuck.flat_map(service => clashes.gaps(service)).filter(gap => not trial.has_bridge(gap))
    site = site_ranks.best_gap(fleet, trial, stuck, pair_counts, gaps)
    trial.add_bridge(site)
    tried.push(site)
  }

  // The last to be tried are the least welcome. One that has to stay is placed again, now that the
  // others let the group get as far as the point where it's needed.
  var kept = List<Pin>()
  for site in reverse tried {
    trial.remove_bridge(site)
    stuck = trial.stuck_among(group) else continue
    placed = site_ranks.best_gap(fleet, trial, stuck, pair_counts, fleet.stretch(site))
    trial.add_bridge(placed)
    kept.push(placed)
  }

  (deadlock, kept)
}

// Gives a bridge to each stretch that has a missing version and no bridge yet. Returns their sites.
fn add_for_missing(edit trial: Trial, missing: Set<Pin>) -> List<Pin> {
  var added = List<Pin>()
  for gap in missing {
    if trial.has_bridge(gap) { continue }
    trial.add_bridge(gap)
    added.push(gap)
  }

  added
}

// Returns the candidates that are still needed, since a later one may have broken an earlier
// deadlock too. A stretch that has a missing version is the last to lose its bridge.
fn prune(fleet: Fleet, edit trial: Trial, candidates: [Pin], missing: Set<Pin>) -> List<Pin> {
  var kept = Set<Pin>()
  for site in candidates.sorted_by(pin => fleet.stretch(pin).any(gap => missing.has(gap))) {
    trial.remove_bridge(site)
    if trial.stuck_among(trial.members) is not none {
      trial.add_bridge(site)
      kept.add(site)
    }
  }

  candidates.filter(site => kept.has(site))
}

// The services stay in the order in which they were first given a bridge.
fn by_service(sites: [Pin]) -> List<Pin> {
  sites.group_by(site => site.service).values().flat_map(own => own.sorted_by(site => site.release))
}
