// Chooses which services get a bridge release.
//
// A bridge that worked with everything would take its service out of the problem: the service could
// move to it first and leave it last. So enough services have been chosen once the rest have a safe
// order by themselves.
import ./clashes { Clashes }
import ./dead_ends { DeadEnd }
import ./deadlocks { Deadlock }
import ./fleets { Fleet, Pin }
import ./search

pub data Choice {
  deadlocks: List<Deadlock>,
  sites: List<Pin>,  // the release that each bridge follows, with at most one for a service
}

pub fn choose(fleet: Fleet, clashes: Clashes, take known: List<DeadEnd>) -> Choice {
  var rest = clashes.services(), found = List<Deadlock>(), candidates = List<Pin>()
  while deadlocks.find(clashes, rest, edit known) is some(deadlock) {
    // A bridge can bring wider ranges of its own, but a caller's range would have to be changed.
    site = deadlock.cycle.max_by(pin => {
      is_rejected = deadlock.waits.any(wait => wait.cause(fleet).callee.service == pin.service)
      (not is_rejected, stuck_pairs(clashes, rest, pin.service).size)
    }) else panic("a cycle has a service")

    found.push(deadlock)
    for pair in stuck_pairs(clashes, rest, site.service) { found.push_unique(pair) }
    candidates.push(site)
    rest.retain(service => service != site.service)
  }

  // A later choice may have broken an earlier deadlock too.
  var sites = List<Pin>()
  for site in candidates {
    if search.find_order(clashes, (copy rest) + [site.service], edit known) is :found(_) {
      rest.push(site.service)
    } else {
      sites.push(site)
    }
  }

  Choice { deadlocks: found, sites }
}

// The deadlocks between this service and just one of the others.
fn stuck_pairs(clashes: Clashes, others: [Int], service: Int) -> List<Deadlock> {
  var known = List<DeadEnd>()
  clashes.neighbors[service].keys()
    .filter(neighbor => others.has(neighbor))
    .filter_map(neighbor => deadlocks.find(clashes, [service, neighbor], edit known))
    .filter(deadlock => deadlock.state.size == 2)
}
