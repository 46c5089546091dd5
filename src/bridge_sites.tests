import random
import ./fleet_file
import ./model
import ./runnable { runnable_fleet }

test "the chosen services are enough, and none could be left out" {
  for seed in 0..2000 {
    world = model.random_world(seed)
    fleet = fleet_file.parse(world.file())
    table = Clashes(fleet)
    choice = choose(fleet, table, [])
    rest = table.services().filter(service => choice.sites.all(site => site.service != service))
    expect world.only(rest).has_safe_order()
    for site in choice.sites {
      expect not world.only(rest + [site.service]).has_safe_order()
      expect choice.deadlocks.any(deadlock => deadlock.cycle.has(site))
    }
  }
}

// Each release is its version, any mark, and after a colon its range for each of the `callees`.
fn rollout(name: Str, callees: [Str], releases: [Str]) -> Text {
  var text = "service {name} from 1 to {releases.size}\n"
  for release in releases {
    (version, range) = release.cut(':')
    text.add("release {version}\n")
    if range is some(words) {
      for callee in callees { text.add("calls {callee} {words}\n") }
    }
  }

  text
}

// `sites` names the releases that the bridges follow.
data Summary { deadlock_count: Int, sites: List<Text> }

fn summary(file: Str) -> Summary {
  fleet = fleet_file.parse(file)
  choice = choose(fleet, Clashes(fleet), [])
  Summary {
    deadlock_count: choice.deadlocks.size,
    sites: choice.sites
      .map(site => "{fleet.services[site.service].name} {fleet.release(site).version.text}")
      .sorted(),
  }
}

test "callers are preferred, and then the service that's in the most deadlocks" {
  lockstep = ["1: 1.x", "2: 2.x"]
  spokes = rollout("a", ["hub"], lockstep) + rollout("b", ["hub"], lockstep)
  expect summary(rollout("hub", [], lockstep) + spokes)
    == Summary { deadlock_count: 2, sites: ["a 1", "b 1"] }
  expect summary(spokes + rollout("hub", ["a", "b"], lockstep))
    == Summary { deadlock_count: 2, sites: ["hub 1"] }
}

test "the service that's called only gets a bridge if its caller's wouldn't be enough" {
  var counts = Map<Int, Int>()
  for seed in 0..4000 {
    var world = model.random_world(seed, max_services: 2, max_releases: 7, marks: 0.4)
    if world.services.size < 2 { continue }
    (caller, called) = (seed % 2, 1 - seed % 2)
    for edit calls in world.services[called] { calls.clear() }
    for edit calls in world.services[caller] { calls.retain((callee, _) => callee == called) }
    fleet = runnable_fleet(world) else continue
    if world.has_safe_order() { continue }

    everywhere = List.filled_by(world.services[caller].size - 1, release => (caller, release))
    is_enough = world.with_bridges(everywhere).has_safe_order()
    expect choose(fleet, Clashes(fleet), []).sites.all(site => site.service == caller) == is_enough
    counts.increment(if is_enough { caller } else { 2 })
  }

  for kind in 0..3 { expect counts[kind] > 20 }
}

// Services call only their own copies and those in lower layers, whatever order they're listed in.
fn layered_world(seed: Int, marks: F64) -> model.World {
  var world = model.random_world(seed, max_services: 4, marks: marks), rng = random.new(seed)
  var layers = List.filled_by(world.services.size, layer => layer)
  rng.shuffle(edit layers)
  for service in 0..layers.size {
    for edit calls in world.services[service] {
      calls.retain((callee, _) => layers[callee] <= layers[service])
    }
  }

  world
}

test "a service doesn't get the bridge if one for its caller in the cycle would work" {
  set_time_limit(120s)
  marks = each(0.0, 0.4)
  var cycle_count = 0
  for seed in 0..10000 {
    world = layered_world(seed, marks)
    fleet = runnable_fleet(world) else continue
    table = Clashes(fleet)
    Choice { deadlocks: found, sites } = choose(fleet, table, [])
    ([deadlock], [site]) = (found, sites) else continue
    cycle = deadlock.cycle.map(pin => pin.service)
    if cycle.size < 2 or not cycle.has(site.service) { continue }

    cycle_count += 1
    for cause in deadlock.waits.map(wait => wait.cause(fleet)) {
      caller = cause.caller.service
      if cause.callee.service != site.service or caller == site.service { continue }
      for gap in table.gaps(caller) {
        expect not cycle.has(caller)
          or not world.with_bridges([(caller, gap.release)]).has_safe_order()
      }
    }
  }

  expect cycle_count > 300
}

test "the caller in a cycle gets the bridge, however the services are listed" {
  db = rollout("db", [], ["1", "2"])
  api = rollout("api", ["db"], ["1: 1", "2: 2", "3: 1 || 2"])
  web = rollout("web", ["api"], ["1: <=2", "2: >=2"])
  (first, second, third) = each((db, api, web), (api, web, db), (web, db, api))
  expect summary(each(first + second + third, third + second + first)).sites == ["api 1"]
}

test "of two that call each other, the one whose range is in the way gets the bridge" {
  mark = each("", " required")
  db = rollout("db", ["api"], ["1: *", "2{mark}: *", "3: *"])
  api = """
    service api from 1 to 3
      release 1
        calls db 1
        calls api *
      release 2
        calls db *
        calls api >=2
      release 3
        calls db >=2
        calls api *

    """
  expect summary(each(db + api, api + db)).sites == ["api 1"]
}

test "a caller's bridge goes where it's needed, even beyond where the group comes to a stop" {
  api = rollout("api", ["db"], ["1: *", "2 required: 1", "3: 1", "4: 2"])
  expect summary(rollout("db", [], ["1", "2"]) + api).sites == ["api 3"]
}

test "a service that's a caller in one stretch isn't given its own caller's bridge in another" {
  db = rollout("db", [], ["1", "2"])
  api = rollout("api", ["db"], ["1: 1", "2 required: 2", "3: 2"])
  web = rollout("web", ["api"], ["1: <3", "2: 3"])
  expect summary(each(db + api + web, web + api + db)).sites == ["api 1", "web 1"]
}

test "a bridge goes to the stretch that a required release needs, if either would do" {
  db = rollout("db", [], ["1", "2 required", "3"])
  api = rollout("api", ["db"], ["1: *", "2 required: 99", "3: *"])
  web = rollout("web", ["db"], ["1: *", "2 required: 2.5", "3: *"])
  expect summary(each(db + api + web, web + api + db)).sites == ["db 2"]
}

test "the service that's called gets its bridge where the missing version belongs" {
  mark = each("", " required")
  db = rollout("db", [], ["1", "2{mark}", "3{mark}", "4", "5"])
  api = rollout("api", ["db"], ["1: *", "2 required: 2.5", "3: *"])
  expect summary(db + api).sites == ["db 2"]
}
