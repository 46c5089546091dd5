// Finds an order that asks as little as it can of the bridges and their callers.
import ./clashes { Clashes }
import ./dead_ends { DeadEnd }
import ./fleets { Fleet, Pin, Release, Upgrade }
import ./orders
import ./search
import ./shortcuts { Shortcuts }
import ./stops

// The most upgrades that one search for an order without some demand may consider. README.md states
// this bound. A few such searches are exponential even in fleets that are otherwise quick to plan.
const effort_limit = 1_000_000

// A bridge has to work with another release, which takes a wider range in one of the two.
data Demand { bridge: Pin, other: Pin }

fn Demand.arises_in(self, order: [Upgrade]) -> Bool {
  orders.are_live_together(order, @bridge, @other)
}

// An order for a fleet with bridges, which is changed wherever that does away with a demand. No
// order may be able to do without any of the bridges.
pub type Trimmer {
  pub readonly bridges: List<Pin>,
  pub readonly order: List<Upgrade>,
  shortcuts: Shortcuts,
}

// Each bridge is a draft, with the ranges of the release before it. The first order keeps as close
// to those as it can.
pub fn Trimmer.new(fleet: Fleet, take bridges: List<Pin>) -> Trimmer {
  var clashes = Clashes(fleet), known = List<DeadEnd>()
  demands = hardest_first(clashes, bridges, clashes_of(clashes, bridges))
  for demand in demands { clashes.remove(demand.bridge, demand.other) }
  :found(order) = search.find_order(clashes, clashes.services(), edit known)
    else panic("the sites break every deadlock")

  // These searches have no bound, because the bridges' numbers and gaps are chosen to suit this
  // order. Giving one up could change those, and README.md's bound may only leave a demand in.
  var trimmer = Trimmer { bridges, order, shortcuts: Shortcuts(known) }
  trimmer.drop_needless(edit clashes, demands, Int.max_value())
  trimmer.order = stops.without_needless(clashes, trimmer.order)
  trimmer
}

// Leaves just the demands that are needed, for the numbers that the bridges have in this fleet.
// Widenings go first, while the bridges may call anything. This is rule 9 of NOTES.md.
pub fn Trimmer.trim(edit self, take fleet: Fleet) {
  // Every order runs every bridge. With a mark, a search of just a few services knows that too.
  for bridge in @bridges {
    fleet.release(bridge) = Release { ..fleet.release(bridge), calls: [], is_marked: true }
  }

  var clashes = Clashes(fleet)
  widenings = clashes_of(clashes, @bridges)
  order_before = copy @order
  @trim_widenings(edit clashes, widenings)

  settled = Set.of(widenings)
  calls = possible_calls(fleet, @bridges).filter(call => not settled.has(call))
  @trim_calls(edit clashes, calls, is_new_order: @order != order_before)
  @order = stops.without_needless(clashes, @order)
}

// Of the `possible` widenings, which are all clashes so far, only those in the order are allowed.
fn Trimmer.trim_widenings(edit self, edit clashes: Clashes, possible: [Demand]) {
  allowed = possible.filter(demand => demand.arises_in(@order))
  for demand in allowed { clashes.remove(demand.bridge, demand.other) }
  @drop_needless(edit clashes, hardest_first(clashes, @bridges, allowed), effort_limit)
}

// A bridge only takes on a new call to spare a widening, so of the `possible` calls, only those in
// the order are allowed. But an order that was just changed to spare one took no care over what the
// bridges call, so then they're all chosen afresh.
fn Trimmer.trim_calls(edit self, edit clashes: Clashes, possible: [Demand], is_new_order: Bool) {
  var allowed = List<Demand>()
  for demand in possible {
    if is_new_order or demand.arises_in(@order) {
      allowed.push(demand)
    } else {
      clashes.add(demand.bridge, demand.other)
    }
  }

  @drop_needless(edit clashes, hardest_first(clashes, @bridges, allowed), effort_limit)
}

// Makes a clash of each demand in turn, unless that leaves no order. More clashes can't bring an
// order back, so those that are left are all needed, apart from any whose search was given up.
fn Trimmer.drop_needless(edit self, edit clashes: Clashes, demands: [Demand], max_effort: Int) {
  for demand in demands {
    clashes.add(demand.bridge, demand.other)
    if not demand.arises_in(@order) { continue }
    match @shortcuts.find_order(clashes, (demand.bridge, demand.other), max_effort) {
      some(without) => @order = without
      none => clashes.remove(demand.bridge, demand.other)
    }
  }

  // The next pass may have other clashes. Even if it doesn't, a search that was given up may have
  // left dead ends that would slow all of its searches.
  @shortcuts.forget_dead_ends()
}

fn clashes_of(clashes: Clashes, bridges: [Pin]) -> List<Demand> {
  bridges.flat_map(bridge => clashes.all_with(bridge).map(other => Demand { bridge, other }))
}

fn possible_calls(fleet: Fleet, bridges: [Pin]) -> List<Demand> {
  bridges.flat_map(bridge => {
    fleet.callees_around(bridge)
      .flat_map(callee => fleet.pins(callee))
      .filter(other => other != bridge)
      .map(other => Demand { bridge, other })
  })
}

fn hardest_first(clashes: Clashes, bridges: [Pin], demands: [Demand]) -> List<Demand> {
  unlisted = Set.of(bridges)
  demands.sorted_by(demand => -difficulty(clashes, unlisted, demand))
}

// How hard a demand is: the distance from the bridge to the nearest listed release that meets it.
// One that no release meets is the hardest.
fn difficulty(clashes: Clashes, bridges: Set<Pin>, demand: Demand) -> Int {
  Pin { service, release: bridge } = demand.bridge
  var nearest = Int.max_value()
  for release in 0..=clashes.target(service) {
    pin = Pin { service, release }
    if not clashes.has(pin, demand.other) and not bridges.has(pin) {
      nearest = min(nearest, (release - bridge).abs())
    }
  }

  nearest
}
