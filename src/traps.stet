// Grows one state in which nothing can move into as large a dead end as it can. The larger it is,
// the fewer states the search has to visit one by one.
import ./barriers { Barriers, Region, Worklist }
import ./dead_ends { DeadEnd, Span }
import ./fleets { Pin, Upgrade }

// `order` is how the members came to `standstill`, which is short of their targets. It also returns
// how many upgrades it had to consider, which is most of a search's work.
pub fn dead_end_around(
  barriers: Barriers,
  standstill: Region,
  members: [Int],
  order: [Upgrade],
) -> (DeadEnd, Int) {
  held_count = members.count(service => barriers.is_held(standstill.span(service)))
  var trap = Trap { barriers, region: standstill, held_count }

  // Let go of each service that isn't needed to hold the others.
  for service in reverse members {
    freed = Span { ..trap.region.span(service), high: barriers.clashes.target(service) }
    if not trap.try_grow(freed) { trap.linchpins.add(service) }
  }

  // Take in the way here, latest upgrade first, to reach back toward the wrong turn.
  for upgrade in reverse order {
    span = trap.region.span(upgrade.service)
    if span.low == upgrade.to { trap.try_grow(Span { ..span, low: upgrade.from }) }
  }

  // Take in older releases that the order skipped.
  for service in reverse members {
    for low in reverse 0..trap.region.span(service).low {
      if not trap.try_grow(Span { ..trap.region.span(service), low }) { break }
    }
  }

  (trap.dead_end(members), trap.considered_count)
}

// A region that no upgrade can leave. `held_count` of its services can't reach their targets.
type Trap {
  barriers: read Barriers,
  region: Region,
  held_count: Int,
  linchpins: Set<Int> = Set(),  // Freeing any of these services is known to free them all.
  considered_count: Int = 0,
}

// Grows one span, and takes in every upgrade that's then open. If that would free all the
// services, it changes nothing and returns false.
fn Trap.try_grow(edit self, larger: Span) -> ignorable Bool {
  if larger == @region.span(larger.service) { return true }

  var replaced: List<Span> = [@swap_in(larger)]
  if @close_again(larger.service, edit replaced) { return true }
  for span in reverse replaced { _ = @swap_in(span) }
  false
}

fn Trap.close_again(edit self, grown: Int, edit replaced: List<Span>) -> Bool {
  var pending = Worklist()
  @barriers.wake(@region, grown, edit pending)
  while pending.pop() is some(service) {
    @considered_count += @barriers.clashes.target(service) - @region.span(service).high
    high = @barriers.farthest_open(@region, service) else continue
    if high == @barriers.clashes.target(service) and @linchpins.has(service) { return false }
    replaced.push(@swap_in(Span { ..@region.span(service), high }))
    @barriers.wake(@region, service, edit pending)
  }

  @held_count > 0
}

// Returns the span that the service had before.
fn Trap.swap_in(edit self, span: Span) -> Span {
  previous = @region.span(span.service)
  if @barriers.is_held(previous) { @held_count -= 1 }
  if @barriers.is_held(span) { @held_count += 1 }
  @region.set(span)
  previous
}

// Keeps just the services that are held, and those that hold them.
fn Trap.dead_end(self, members: [Int]) -> DeadEnd {
  var involved = Set<Int>()
  for service in members {
    high = @region.span(service).high
    for release in high + 1..=@barriers.clashes.reach(service, high) {
      involved.add(service)
      match @barriers.find(@region, Pin { service, release }) else panic("nothing leaves a trap") {
        :clash(other) => { involved.add(other) }
        :dead_ends(positions) => for position in positions {
          involved.extend(@barriers.ends[position].spans.map(span => span.service))
        }
      }
    }
  }

  DeadEnd { spans: involved.map(service => @region.span(service)) }
}
