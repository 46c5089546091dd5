// Finds a safe order, or shows that there's none.
//
// It upgrades whatever it can until nothing can move. If that's short of the targets, it works out
// which services hold each other back, records their releases as a dead end, and undoes upgrades
// until it's out of that. Other services aren't part of the dead end, so their orders aren't tried
// over and over.
import graph
import ./clashes { Clashes }
import ./dead_ends { DeadEnd, Span }
import ./fleets { Pin, Upgrade }

pub type Outcome = found(List<Upgrade>) | impossible(List<DeadEnd>)

// Orders the upgrades of `members`, as if there were no other services.
pub fn find_order(clashes: Clashes, members: [Int]) -> Outcome {
  var search = Search(clashes, members)
  loop {
    search.advance()
    waiting = members.filter(service => search.is_waiting(service))
    if waiting.is_empty() { return :found(search.order) }
    if not search.back_out_of(search.dead_end(waiting)) { return :impossible(search.ends) }
  }
}

pub fn has_order(clashes: Clashes, members: [Int]) -> Bool {
  find_order(clashes, members) is :found(_)
}

// Where the members end up if they upgrade until none can.
pub fn standstill(clashes: Clashes, members: [Int]) -> List<Pin> {
  var search = Search(clashes, members)
  search.advance()
  members.map(service => Pin { service, release: search.running(service) })
}

type Search {
  clashes: read Clashes,
  members: [Int],
  state: List<Int?>,  // the release that each member runs
  order: List<Upgrade> = [],
  ends: List<DeadEnd> = [],
  ends_by_pin: Map<Pin, List<Int>> = Map(),  // the ends that have a span around each release
}

fn Search.new(clashes: Clashes, members: [Int]) -> Search {
  var state: List<Int?> = clashes.neighbors.map(_ => none)
  for service in members { state[service] = 0 }
  Search { clashes, members, state }
}

fn Search.running(self, service: Int) -> Int { @state[service] else panic("expected a member") }

fn Search.is_waiting(self, service: Int) -> Bool {
  @state[service] is some(release) and release < @clashes.target(service)
}

fn Search.would_enter(self, end: DeadEnd, pin: Pin) -> Bool {
  end.spans.all(span => {
    release = if span.service == pin.service { pin.release } else { @running(span.service) }
    span.low <= release <= span.high
  })
}

fn Search.can_move_to(self, pin: Pin) -> Bool {
  for service, releases in @clashes.row(pin) {
    if @state[service] is some(release) and releases.has(release) { return false }
  }

  ends = @ends_by_pin.get(pin) else return true
  not ends.any(at => @would_enter(@ends[at], pin))
}

// Upgrades until nothing can move.
fn Search.advance(edit self) {
  // An upgrade can free a service that isn't its neighbor, by leaving the span of a dead end.
  loop {
    done = @order.size
    @sweep()
    if @order.size == done { return }
  }
}

// Tries every member, and tries it again whenever a neighbor moves. An intermediate stop is taken
// only while none of those can go straight to its target.
fn Search.sweep(edit self) {
  var direct = Worklist {}, indirect = Worklist {}
  for service in @members { direct.add(service) }
  loop {
    is_direct = not direct.queue.is_empty()
    service = (if is_direct { direct.pop() } else { indirect.pop() }) else return
    if not @is_waiting(service) { continue }

    lowest = if is_direct { @clashes.target(service) } else { @running(service) + 1 }
    if @move_farthest(service, lowest) {
      direct.add(service)
      for neighbor in @clashes.neighbors[service] { direct.add(neighbor) }
    } else if is_direct {
      indirect.add(service)
    }
  }
}

fn Search.move_farthest(edit self, service: Int, lowest: Int) -> Bool {
  for release in reverse lowest..@clashes.target(service) + 1 {
    if @can_move_to(Pin { service, release }) {
      @order.push(Upgrade { service, from: @running(service), to: release })
      @state[service] = release
      return true
    }
  }

  false
}

// Says why this upgrade is barred: it stays so while other services are within these spans.
fn Search.obstacle(self, pin: Pin) -> List<Span> {
  var obstacles = List<List<Span>>()
  for service, releases in @clashes.row(pin) {
    if @state[service] is some(high) and releases.has(high) {
      var low = high
      while releases.has(low - 1) { low -= 1 }
      obstacles.push([Span { service, low, high }])
    }
  }

  for at in @ends_by_pin.get(pin) else [] {
    if @would_enter(@ends[at], pin) {
      obstacles.push(@ends[at].spans.filter(span => span.service != pin.service))
    }
  }

  // One that has stood since the start makes a larger dead end, which rules out more at once.
  obstacles.min_by(spans => (spans.sum(span => span.low), spans.size))
    else panic("a service that can't move has an obstacle")
}

// When nothing can move, finds a group of services that wait for none outside the group.
fn Search.dead_end(self, waiting: [Int]) -> DeadEnd {
  var obstacles = Map<Int, List<Span>>(), waits = List<(Int, Int)>()
  for service in waiting {
    var spans = List<Span>()
    for release in @running(service) + 1..=@clashes.target(service) {
      spans.append(@obstacle(Pin { service, release }))
    }

    for span in spans {
      if @is_waiting(span.service) { waits.push((service, span.service)) }
    }

    obstacles[service] = spans
  }

  group = graph.strongly_connected_components(waiting, waits)[0]
  var lows = Map.of(group, service => (service, 0))
  for span in group.flat_map(service => obstacles[service]) {
    edit low = lows.get_or_insert(span.service, 0)
    low = max(low, span.low)
  }

  DeadEnd { spans: lows.map((service, low) => Span { service, low, high: @running(service) }) }
}

// Returns false if even the current versions are in the dead end.
fn Search.back_out_of(edit self, end: DeadEnd) -> Bool {
  for span in end.spans {
    for release in span.low..=span.high {
      @ends_by_pin.get_or_insert(Pin { service: span.service, release }, []).push(@ends.size)
    }
  }

  @ends.push(end)
  while end.spans.all(span => @running(span.service) >= span.low) {
    last = @order.pop() else return false
    @state[last.service] = last.from
  }

  true
}

// A queue that holds each service at most once.
type Worklist { queue: Deque<Int> = Deque(), queued: Set<Int> = Set() }

fn Worklist.add(edit self, service: Int) {
  if @queued.add(service) { @queue.push_back(service) }
}

fn Worklist.pop(edit self) -> Int? {
  service = try @queue.pop_front()
  _ = @queued.swap_remove(service)
  service
}
