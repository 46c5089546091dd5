// Finds an order that asks as little as it can of the bridges and their callers.
import ./clashes { Clashes }
import ./dead_ends { DeadEnd }
import ./fleets { Fleet, Pin, Upgrade }
import ./search { Outcome }
import ./stops

// A bridge has to work with a release that its draft clashes with.
data Demand { bridge: Pin, other: Pin }

// Starts with bridges that meet every demand, and drops each demand that an order can do without.
pub fn least_demanding_order(take clashes: Clashes, bridges: [Pin]) -> List<Upgrade> {
  demands = bridges
    .flat_map(bridge => clashes.all_with(bridge).map(other => Demand { bridge, other }))
    .sorted_by(demand => -difficulty(clashes, demand))
  for demand in demands { clashes.remove(demand.bridge, demand.other) }

  var known = List<DeadEnd>()
  :found(first) =
    order_for_all(clashes, [], edit known) else panic("the sites break every deadlock")

  // Demands between the same two services tend to be needed because of the same few services.
  var order = first, suspects_by_pair = Map<(Int, Int), List<Int>>()
  for demand in demands {
    clashes.add(demand.bridge, demand.other)
    if not overlaps(lifetime(order, demand.bridge), lifetime(order, demand.other)) { continue }

    pair = (demand.bridge.service, demand.other.service)
    edit suspects = suspects_by_pair.get_or_insert(pair, Set.of([pair.0, pair.1]).keys())
    known_before = known.size
    match order_for_all(clashes, suspects, edit known) {
      :found(without) => order = without
      :impossible(end) => {
        suspects = end.services()
        clashes.remove(demand.bridge, demand.other)
        learned = known.split_off(known_before)
        known.append(learned.filter(other => is_worth_keeping(clashes, other, demand)))
      }
    }
  }

  stops.without_needless(clashes, order)
}

// A dead end may have relied on the demand's clash if it has both of its services. Of the others,
// those with required releases are the ones that each search would have to learn again.
fn is_worth_keeping(clashes: Clashes, end: DeadEnd, demand: Demand) -> Bool {
  services = end.services()
  not (services.has(demand.bridge.service) and services.has(demand.other.service))
    and services.any(service => not clashes.required[service].is_empty())
}

// If the suspects are stuck by themselves, that's far quicker to learn without the other services.
fn order_for_all(clashes: Clashes, suspects: [Int], edit known: List<DeadEnd>) -> Outcome {
  outcome = search.find_order(clashes, suspects, edit known)
  if outcome is :impossible(_) { return outcome }

  // Or it may take a neighbor's required release to hold them back. A service that most of the
  // fleet depends on would bring in too many for that to be quick.
  var nearby = Set.of(suspects)
  for service in suspects {
    neighbors = clashes.neighbors[service]
    if 2 * neighbors.size > clashes.neighbors.size { continue }
    nearby.extend(neighbors.keys().filter(other => not clashes.required[other].is_empty()))
  }

  if nearby.size > suspects.size {
    wider = search.find_order(clashes, nearby.keys(), edit known)
    if wider is :impossible(_) { return wider }
  }

  search.find_order(clashes, clashes.services(), edit known)
}

// How hard a demand is: the distance from the bridge to the nearest release that meets it. One that
// no release meets is the hardest.
fn difficulty(clashes: Clashes, demand: Demand) -> Int {
  Pin { service, release: bridge } = demand.bridge
  var nearest = Int.max_value()
  for release in 0..=clashes.target(service) {
    if not clashes.has(Pin { service, release }, demand.other) {
      nearest = min(nearest, (release - bridge).abs())
    }
  }

  nearest
}

// The first and last upgrades during which a release is live, if it ever is.
fn lifetime(order: [Upgrade], pin: Pin) -> (Int, Int)? {
  first = if pin.release == 0 { 0 } else { try order.find_where(upgrade => upgrade.after() == pin) }
  (first, order.find_where(upgrade => upgrade.before() == pin) else order.size)
}

fn overlaps(a: (Int, Int)?, b: (Int, Int)?) -> Bool {
  a is some((a_first, a_last))
    and b is some((b_first, b_last))
    and a_first <= b_last
    and b_first <= a_last
}

// The releases that are live at some time while the bridge is, itself included, each service's
// oldest first.
pub fn live_with(fleet: Fleet, order: [Upgrade], bridge: Pin) -> List<Pin> {
  (first, last) = lifetime(order, bridge) else panic("no order can do without a bridge")
  var live = List.filled_by(fleet.services.size, service => Pin { service, release: 0 })
  for upgrade in order[..first] { live[upgrade.service] = upgrade.after() }
  live + order[first..last + 1].map(upgrade => upgrade.after())
}
