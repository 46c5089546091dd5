// Finds a safe order, or shows that there's none.
//
// It upgrades whatever it can until nothing can move. If that's short of the targets, it works out
// which services hold each other back, records their releases as a dead end, and starts again.
// Other services aren't part of the dead end, so their orders aren't tried over and over. It never
// enters a known dead end, so each one is new, and the search ends.
import ./barriers { Barriers, Region, Worklist }
import ./clashes { Clashes }
import ./dead_ends { DeadEnd, Span }
import ./fleets { Pin, Upgrade }
import ./traps

// If there's no order, the dead end is one that the current versions are in.
pub type Outcome = found(List<Upgrade>) | impossible(DeadEnd)

// Orders the upgrades of `members`, as if there were no other services. It uses the `known` dead
// ends and adds those that it finds. They hold for as long as no clash is removed.
pub fn find_order(clashes: Clashes, members: [Int], edit known: List<DeadEnd>) -> Outcome {
  var effort = Int.max_value()
  try_order(clashes, members, edit known, edit effort) else panic("no search lasts that long")
}

// Like `find_order`, but each upgrade that it considers at a dead end takes one from `effort`. If
// that runs out, it gives up.
pub fn try_order(
  clashes: Clashes,
  members: [Int],
  edit known: List<DeadEnd>,
  edit effort: Int,
) -> Outcome? {
  loop {
    var search = Search(clashes, members, known)
    search.advance(members)
    if members.all(service => clashes.is_target(search.running(service))) {
      return :found(search.order)
    }

    (end, considered_count) =
      traps.dead_end_around(search.barriers, search.state, members, search.order)
    known.push(copy end)
    if end.spans.all(span => span.low == 0) { return :impossible(end) }
    effort -= considered_count
    if effort < 0 { return none }

    // These services may be stuck by themselves, which is far quicker to learn without the others.
    if end.spans.size < members.size {
      outcome = try try_order(clashes, end.services(), edit known, edit effort)
      if outcome is :impossible(_) { return outcome }
    }
  }
}

// A standstill is where the members end up if they upgrade until none can.
pub fn standstill(clashes: Clashes, members: [Int]) -> List<Pin> {
  standstill_from(clashes, members.map(service => Pin { service, release: 0 }))
}

// The standstill of services that have already come as far as `start`.
pub fn standstill_from(clashes: Clashes, start: [Pin]) -> List<Pin> {
  members = start.map(pin => pin.service)
  var search = Search(clashes, members, [])
  for pin in start { search.run(pin) }
  search.advance(members)
  members.map(service => search.running(service))
}

// The standstill of patient members. None goes past the last of its releases that a neighbor's
// required release works with, until that one has run.
pub fn patient_standstill(clashes: Clashes, members: [Int]) -> List<Pin> {
  too_far = left_behind(clashes, members)
  var search = Search(clashes, members, too_far)
  search.advance(members)
  members.map(service => search.running(service))
}

// The dead ends in which one member has yet to run a required release, and another has gone past
// all that it works with.
fn left_behind(clashes: Clashes, members: [Int]) -> List<DeadEnd> {
  present = Set.of(members)
  var ends = List<DeadEnd>()
  for service in members {
    for release in clashes.required[service] {
      waiting = Span { service, low: 0, high: release - 1 }
      for other, releases in clashes.row(Pin { service, release }) {
        if other == service or not present.has(other) { continue }
        high = clashes.target(other)
        var low = high + 1
        while low > 0 and releases.has(low - 1) { low -= 1 }
        if low <= high {
          ends.push(DeadEnd { spans: [waiting, Span { service: other, low, high }] })
        }
      }
    }
  }

  ends
}

// Each span of `state` has just the release that its service runs after `order`.
type Search { barriers: Barriers, state: Region, order: List<Upgrade> = [] }

fn Search.new(clashes: Clashes, members: [Int], known: [DeadEnd]) -> Search {
  var search = Search {
    barriers: Barriers(clashes, members, known),
    state: Region { spans: clashes.neighbors.map(_ => none) },
  }

  for service in members { search.run(Pin { service, release: 0 }) }
  search
}

fn Search.running(self, service: Int) -> Pin { Pin { service, release: @state.span(service).high } }

fn Search.run(edit self, pin: Pin) {
  @state.set(Span { service: pin.service, low: pin.release, high: pin.release })
}

// Upgrades until nothing can move. It takes an intermediate stop only while no service can go
// straight to its next required release or its target.
fn Search.advance(edit self, members: [Int]) {
  var direct = Worklist(), indirect = Worklist()
  for service in members { direct.add(service) }
  loop {
    while direct.pop() is some(service) {
      live = @running(service)
      goal = Pin { service, release: @barriers.clashes.reach(service, live.release) }
      if live == goal { continue }
      if @barriers.find(@state, goal) is none {
        @upgrade(goal, edit direct)
      } else {
        indirect.add(service)
      }
    }

    service = indirect.pop() else return
    if @barriers.farthest_open(@state, service) is some(release) {
      @upgrade(Pin { service, release }, edit direct)
    }
  }
}

fn Search.upgrade(edit self, pin: Pin, edit pending: Worklist) {
  @order.push(Upgrade {
    service: pin.service,
    from: @running(pin.service).release,
    to: pin.release,
  })

  @run(pin)
  @barriers.wake(@state, pin.service, edit pending)
}
