// What bars an upgrade: a clash with a live release, or a dead end that it would lead into.
import bitset { BitSet }
import ./clashes { Clashes }
import ./dead_ends { DeadEnd, Span }
import ./fleets { Pin }

// A set of states. It has a span for each service, or none for one that's left out of the search.
pub data Region { spans: List<Span?> }

pub fn Region.span(self, service: Int) -> Span { @spans[service] else panic("expected a member") }
pub fn Region.set(edit self, span: Span) { @spans[span.service] = span }

pub type Barriers {
  pub clashes: read Clashes,
  pub readonly ends: [DeadEnd],
  ends_by_pin: Map<Pin, List<Int>> = Map(),  // the ends that an upgrade to each release can enter
  // for each service, those that can enter an end that has it
  entrants: Map<Int, Set<Int>> = Map(),
}

// A dead end only applies if all of its services are members.
pub fn Barriers.new(clashes: Clashes, members: [Int], ends: [DeadEnd]) -> Barriers {
  present = Set.of(members)
  var barriers = Barriers { clashes, ends }
  for position, end in ends {
    if end.spans.all(span => present.has(span.service)) { barriers.index(end, position) }
  }

  barriers
}

fn Barriers.index(edit self, end: DeadEnd, position: Int) {
  // Upgrades only go forward, so none enters a span that begins at the current release.
  for span in end.spans.filter(span => span.low > 0) {
    for release in span.low..=span.high {
      @ends_by_pin.get_or_insert(Pin { service: span.service, release }, []).push(position)
    }

    for other in end.spans {
      @entrants.get_or_insert(other.service, Set()).add(span.service)
    }
  }
}

pub type Barrier =
  | clash(service: Int)
  | dead_ends(positions: List<Int>)  // Where it enters none, it clashes with one of their services.

// Finds something that bars the upgrade to `pin` from every state of the region.
pub fn Barriers.find(self, region: Region, pin: Pin) -> Barrier? {
  for service, releases in @clashes.row(pin) {
    span = region.spans[service] else continue
    if releases.has(span.low) and releases.count_in(span.low, span.high + 1) == span.size() {
      return :clash(service)
    }
  }

  var partial = List<Entrance>()
  for position in try @ends_by_pin.get(pin) {
    spans = @ends[position].spans
    first =
      spans.find_where(outer => region.may_miss(outer, pin)) else return :dead_ends([position])
    if @clashes.required[spans[first].service].is_empty() { continue }
    if not spans[first + 1..].any(outer => region.may_miss(outer, pin)) {
      partial.push(Entrance { position, span: spans[first] })
    }
  }

  for entrance in partial {
    if @cover(region.span(entrance.span.service), pin, partial) is some(positions) {
      return :dead_ends(positions)
    }
  }

  none
}

// Whether some state of the region is outside this span of a dead end, after the upgrade to `pin`.
fn Region.may_miss(self, outer: Span, pin: Pin) -> Bool {
  inner = @span(outer.service)
  outer.service != pin.service and (inner.low < outer.low or outer.high < inner.high)
}

// An upgrade leads into the dead end at `position` from the part of a region that's within `span`.
type Entrance { position: Int, span: Span }

// A service often bars an upgrade for one reason before its required release, and for another after
// it. If those cases were separate dead ends, the search would go through every combination of
// them. This returns the dead ends that bar the upgrade from those releases of `span` that don't
// clash.
fn Barriers.cover(self, span: Span, pin: Pin, entrances: [Entrance]) -> List<Int>? {
  var positions = List<Int>(), release = span.low
  while release <= span.high {
    if @clashes.has(pin, Pin { service: span.service, release }) {
      release += 1
    } else {
      entrance = try entrances.first_where(other => {
        other.span.service == span.service and other.span.low <= release <= other.span.high
      })

      positions.push(entrance.position)
      release = entrance.span.high + 1
    }
  }

  positions
}

// The newest release beyond the service's span that's within reach, and isn't barred.
pub fn Barriers.farthest_open(self, region: Region, service: Int) -> Int? {
  high = region.span(service).high
  for release in reverse high + 1..@clashes.reach(service, high) + 1 {
    if @find(region, Pin { service, release }) is none { return release }
  }

  none
}

pub fn Barriers.is_held(self, span: Span) -> Bool { span.high < @clashes.target(span.service) }

// Adds the services that may be able to move now that this one has.
pub fn Barriers.wake(self, region: Region, service: Int, edit pending: Worklist) {
  for other in @clashes.neighbors[service] { @wake_one(region, other, edit pending) }
  @wake_one(region, service, edit pending)
  others = @entrants.get(service) else return
  for other in others { @wake_one(region, other, edit pending) }
}

fn Barriers.wake_one(self, region: Region, service: Int, edit pending: Worklist) {
  if region.spans[service] is some(span) and @is_held(span) { pending.add(service) }
}

// A queue that holds each service at most once.
pub type Worklist { queue: Deque<Int> = Deque(), queued: BitSet = BitSet() }

pub fn Worklist.new() -> Worklist { Worklist {} }

pub fn Worklist.add(edit self, service: Int) {
  if @queued.has(service) { return }
  @queued.add(service)
  @queue.push_back(service)
}

pub fn Worklist.pop(edit self) -> Int? {
  service = try @queue.pop_front()
  @queued.remove(service)
  service
}
