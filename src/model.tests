// A slow and obvious model of the spec, which shares no code with the program.
import random

// Service n is named "sn", and its release r has the version r + 1. For each release, `services`
// has the releases that it accepts of each service that it calls. Any release may be `marked`.
pub data World { services: List<List<Map<Int, List<Int>>>>, marked: Set<Move> = Set() }

// A service, and the release that it moves to.
pub type Move = (Int, Int)

// Ranges can have holes, narrow again and be on the service itself. The current versions are always
// supported, and so are the targets. `marks` is the chance that a release is marked as required.
pub fn random_world(
  seed: Int,
  max_services: Int = 5,
  max_releases: Int = 4,
  marks: F64 = 0.0,
) -> World {
  var rng = random.new(seed), world = World { services: [] }
  sizes = List.filled_by(rng.between(1, max_services), _ => rng.between(1, max_releases))
  density = (0.5 + 3.0 * rng.float()) / F64(sizes.size)
  tolerance = 0.2 + 0.7 * rng.float()
  for caller, size in sizes {
    var releases = List.filled_by(size, _ => Map<Int, List<Int>>())
    for callee, callee_size in sizes {
      if not rng.chance(if callee == caller { density / 5.0 } else { density }) { continue }
      for release in 0..size {
        var accepted = List<Int>()
        for other in 0..callee_size {
          is_end = release + other == 0 or (release == size - 1 and other == callee_size - 1)
          if is_end or rng.chance(tolerance) { accepted.push(other) }
        }

        if rng.chance(0.9) { releases[release][callee] = accepted }
      }
    }

    world.services.push(releases)
  }

  for service, size in sizes {
    for release in 0..size {
      if rng.chance(marks) { world.marked.add((service, release)) }
    }
  }

  world
}

pub fn World.file(self) -> Text {
  var file = ""
  for service, releases in @services {
    file.add("service s{service} from 1 to {releases.size}\n")
    callees = Set.of(releases.flat_map(calls => calls.keys()))
    for release, calls in releases {
      mark = if @marked.has((service, release)) { " required" } else { "" }
      file.add("release {release + 1}{mark}\n")
      for callee, accepted in calls {
        range = if accepted.is_empty() { "99" } else { accepted.map(r => "{r + 1}").join(" || ") }
        file.add("calls s{callee} {range}\n")
      }

      for callee in callees {
        if not calls.has(callee) { file.add("calls s{callee} none\n") }
      }
    }
  }

  file
}

// The same world with no calls to or from any other service.
pub fn World.only(self, members: [Int]) -> World {
  var services = copy @services
  for service in 0..services.size {
    if not members.has(service) { services[service] = [Map()] }
    for edit calls in services[service] { calls.retain((callee, _) => members.has(callee)) }
  }

  World { services, marked: @marked }
}

// The same world with a release after each of these, which works with everything and has no mark.
pub fn World.with_bridges(self, sites: [Move]) -> World {
  var world = copy self
  for (service, site) in sites.sorted().reversed() {
    world.services[service].insert(site + 1, Map())
    world.marked = Set.of(world.marked.map(((owner, release)) => {
      (owner, if owner == service and release > site { release + 1 } else { release })
    }))

    for edit releases in world.services {
      for edit calls in releases {
        edit accepted = calls.get(service) else continue
        accepted =
          accepted.map(release => if release > site { release + 1 } else { release }) + [site + 1]
      }
    }
  }

  world
}

pub fn World.all_work_together(self, live: [Move]) -> Bool {
  live.all(((caller, calling)) => live.all(((callee, called)) => {
    accepted = @services[caller][calling].get(callee) else return true
    accepted.has(called)
  }))
}

fn World.start(self) -> List<Move> { List.filled_by(@services.size, service => (service, 0)) }

fn World.is_done(self, state: [Move]) -> Bool {
  state.all(((service, release)) => release == @services[service].size - 1)
}

fn World.after(self, state: [Move], move: Move) -> List<Move>? {
  if move.1 <= state[move.0].1 or not @all_work_together(state + [move]) { return none }
  for skipped in state[move.0].1 + 1..move.1 {
    if @marked.has((move.0, skipped)) { return none }
  }

  state.map(pin => if pin.0 == move.0 { move } else { pin })
}

pub fn World.is_safe(self, order: [Move]) -> Bool {
  var state = @start()
  for move in order { state = @after(state, move) else return false }
  @is_done(state)
}

pub fn World.has_safe_order(self) -> Bool { @reaches(state => @is_done(state)) }

// Visits every state that can be reached.
pub fn World.reaches(self, is_goal: fn([Move]) -> Bool) -> Bool {
  var pending: List<List<Move>> = [@start()], seen = Set<List<Move>>()
  while pending.pop() is some(state) {
    if is_goal(state) { return true }
    for service, releases in @services {
      for release in 0..releases.size {
        if @after(state, (service, release)) is some(next) and seen.add(next) { pending.push(next) }
      }
    }
  }

  false
}
