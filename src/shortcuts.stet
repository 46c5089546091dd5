// Speeds up trimming, which searches one fleet over and over, each time with one more clash.
//
// A shortcut can't change whether there's an order. It can change which one is found, and whether a
// search is given up, so a change here can change the advice.
import ./clashes { Clashes }
import ./dead_ends { DeadEnd }
import ./fleets { Pin, Upgrade }
import ./search { Outcome }

type Clash = (Pin, Pin)

// What earlier searches have learned.
pub type Shortcuts {
  known: List<DeadEnd>,
  // The services that were last stuck with a clash, and with any between the same two services.
  // They tend to be stuck again.
  suspects_by_clash: Map<Clash, List<Int>> = Map(),
  suspects_by_pair: Map<(Int, Int), List<Int>> = Map(),
}

pub fn Shortcuts.new(take known: List<DeadEnd>) -> Shortcuts { Shortcuts { known } }

// Dead ends only hold for the clashes that they were found with. Suspects are just a guess, so they
// can stay.
pub fn Shortcuts.forget_dead_ends(edit self) { @known.clear() }

// Looks for an order, now that `clashes` has the one that was `added`. Returns none if there's no
// order or the search was given up, and that clash then has to go before the next search.
pub fn Shortcuts.find_order(
  edit self,
  clashes: Clashes,
  added: Clash,
  max_effort: Int,
) -> List<Upgrade>? {
  pair = (added.0.service, added.1.service)
  suspects = @suspects_by_clash.get(added) else @suspects_by_pair.get(pair) else []
  known_before = @known.size
  outcome = search_few_first(clashes, pair, suspects, edit @known, max_effort)
  if outcome is some(:found(order)) { return order }

  if outcome is some(:impossible(end)) {
    @suspects_by_clash[added] = end.services()
    @suspects_by_pair[pair] = end.services()
  }

  // Dead ends with required releases are the ones that each search would have to learn again. If
  // this one was given up, the next may get further with the others too.
  learned = @known.split_off(known_before).filter(end => not may_rely_on(end, added))
  @known.append(learned.filter(end => outcome is none or has_required(clashes, end)))
  none
}

// A dead end only holds because of a clash if both of its releases can still run there.
fn may_rely_on(end: DeadEnd, clash: Clash) -> Bool {
  [clash.0, clash.1].all(pin => {
    end.spans.any(span => span.service == pin.service and span.low <= pin.release)
  })
}

fn has_required(clashes: Clashes, end: DeadEnd) -> Bool {
  end.spans.any(span => not clashes.required[span.service].is_empty())
}

// If a few services are stuck by themselves, that's far quicker to learn without the others. So
// this first tries the pair that has a new clash, and the suspects, with and without some
// neighbors.
fn search_few_first(
  clashes: Clashes,
  pair: (Int, Int),
  suspects: [Int],
  edit known: List<DeadEnd>,
  max_effort: Int,
) -> Outcome? {
  var effort = max_effort
  both = Set.of([pair.0, pair.1]).keys()
  shared = clashes.neighbors[pair.0].intersection(clashes.neighbors[pair.1]).keys()
  likely = if suspects.is_empty() { both[..] } else { suspects }
  groups = [copy both, (copy both) + shared, copy likely, with_required_neighbors(clashes, likely)]
  for group in Set.of(groups.sorted_by(members => members.size)) {
    outcome = try search.try_order(clashes, group, edit known, edit effort)
    if outcome is :impossible(_) { return outcome }
  }

  search.try_order(clashes, clashes.services(), edit known, edit effort)
}

// It may take a neighbor's required release to hold these services back. One that most of the fleet
// depends on would bring in too many for that to be quick.
fn with_required_neighbors(clashes: Clashes, services: [Int]) -> List<Int> {
  var nearby = Set.of(services)
  for service in services {
    neighbors = clashes.neighbors[service]
    if 2 * neighbors.size > clashes.neighbors.size { continue }
    nearby.extend(neighbors.keys().filter(other => not clashes.required[other].is_empty()))
  }

  nearby.keys()
}
