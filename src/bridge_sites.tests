// Which services get a bridge, and where in their rollouts. asked_gaps.tests has the cases in which
// a required release asks for a place.
import random
import server/scenarios
import ./bridges { proposal_for }
import ./fleet_file
import ./main { expect_report }
import ./model
import ./runnable { runnable_fleet }

test "the chosen services are enough, and none could be left out" {
  for seed in 0..2000 {
    world = model.random_world(seed)
    fleet = fleet_file.parse(world.file())
    clashes = Clashes(fleet)
    choice = choose(fleet, clashes, [])
    rest = clashes.services().filter(service => choice.sites.all(site => site.service != service))
    expect world.only(rest).has_safe_order()
    for site in choice.sites {
      expect not world.only(rest + [site.service]).has_safe_order()
      expect choice.deadlocks.any(deadlock => deadlock.cycle.has(site))
    }
  }
}

// Each release is its version, any mark, and after a colon its range for each of the `callees`.
pub fn rollout(name: Str, callees: [Str], releases: [Str]) -> Text {
  var text = "service {name} from 1 to {releases.size}\n"
  for release in releases {
    (version, range) = release.cut(':')
    text.add("release {version}\n")
    if range is some(words) {
      for callee in callees { text.add("calls {callee} {words}\n") }
    }
  }

  text
}

// `sites` names the releases that the bridges follow.
pub data Summary { deadlock_count: Int, sites: List<Text> }

pub fn summary(file: Str) -> Summary {
  fleet = fleet_file.parse(file)
  choice = choose(fleet, Clashes(fleet), [])
  Summary {
    deadlock_count: choice.deadlocks.size,
    sites: choice.sites
      .map(site => "{fleet.services[site.service].name} {fleet.release(site).version.text}")
      .sorted(),
  }
}

test "callers are preferred, and then the service that's in the most deadlocks" {
  lockstep = ["1: 1.x", "2: 2.x"]
  spokes = rollout("a", ["hub"], lockstep) + rollout("b", ["hub"], lockstep)
  expect summary(rollout("hub", [], lockstep) + spokes)
    == Summary { deadlock_count: 2, sites: ["a 1", "b 1"] }
  expect summary(spokes + rollout("hub", ["a", "b"], lockstep))
    == Summary { deadlock_count: 2, sites: ["hub 1"] }
}

test "the service that's called only gets a bridge if its caller's wouldn't be enough" {
  var counts = Map<Int, Int>()
  for seed in 0..4000 {
    var world = model.random_world(seed, max_services: 2, max_releases: 7, marks: 0.4)
    if world.services.size < 2 { continue }
    (caller, called) = (seed % 2, 1 - seed % 2)
    for edit calls in world.services[called] { calls.clear() }
    for edit calls in world.services[caller] { calls.retain((callee, _) => callee == called) }
    fleet = runnable_fleet(world) else continue
    if world.has_safe_order() { continue }

    everywhere = List.filled_by(world.services[caller].size - 1, release => (caller, release))
    is_enough = world.with_bridges(everywhere).has_safe_order()
    expect choose(fleet, Clashes(fleet), []).sites.all(site => site.service == caller) == is_enough
    counts.increment(if is_enough { caller } else { 2 })
  }

  for kind in 0..3 { expect counts[kind] > 20 }
}

// Services call only their own copies and those in lower layers, whatever order they're listed in.
fn layered_world(seed: Int, marks: F64) -> model.World {
  var world = model.random_world(seed, max_services: 4, marks: marks), rng = random.new(seed)
  var layers = List.filled_by(world.services.size, layer => layer)
  rng.shuffle(edit layers)
  for service in 0..layers.size {
    for edit calls in world.services[service] {
      calls.retain((callee, _) => layers[callee] <= layers[service])
    }
  }

  world
}

test "a service doesn't get the bridge if one for its caller in the cycle would work" {
  set_time_limit(120s)
  marks = each(0.0, 0.4)
  var cycle_count = 0
  for seed in 0..10000 {
    world = layered_world(seed, marks)
    fleet = runnable_fleet(world) else continue
    clashes = Clashes(fleet)
    Choice { deadlocks: found, sites } = choose(fleet, clashes, [])
    ([deadlock], [site]) = (found, sites) else continue
    cycle = deadlock.cycle.map(pin => pin.service)
    if cycle.size < 2 or not cycle.has(site.service) { continue }

    cycle_count += 1
    for cause in deadlock.waits.map(wait => wait.cause(fleet)) {
      caller = cause.caller.service
      if cause.callee.service != site.service or caller == site.service { continue }
      for gap in clashes.gaps(caller) {
        expect not cycle.has(caller)
          or not world.with_bridges([(caller, gap.release)]).has_safe_order()
      }
    }
  }

  expect cycle_count > 300
}

test "the caller in a cycle gets the bridge, however the services are listed" {
  db = rollout("db", [], ["1", "2"])
  api = rollout("api", ["db"], ["1: 1", "2: 2", "3: 1 || 2"])
  web = rollout("web", ["api"], ["1: <=2", "2: >=2"])
  (first, second, third) = each((db, api, web), (api, web, db), (web, db, api))
  expect summary(each(first + second + third, third + second + first)).sites == ["api 1"]
}

test "of two that call each other, the one whose range is in the way gets the bridge" {
  mark = each("", " required")
  db = rollout("db", ["api"], ["1: *", "2{mark}: *", "3: *"])
  api = """
    service api from 1 to 3
      release 1
        calls db 1
        calls api *
      release 2
        calls db *
        calls api >=2
      release 3
        calls db >=2
        calls api *

    """
  expect summary(each(db + api, api + db)).sites == ["api 1"]
}

test "a caller's bridge goes where it's needed, even beyond the group's standstill" {
  api = rollout("api", ["db"], ["1: *", "2 required: 1", "3: 1", "4: 2"])
  expect summary(rollout("db", [], ["1", "2"]) + api).sites == ["api 3"]
}

test "a service that's a caller in one stretch isn't given its own caller's bridge in another" {
  db = rollout("db", [], ["1", "2"])
  api = rollout("api", ["db"], ["1: 1", "2 required: 2", "3: 2"])
  web = rollout("web", ["api"], ["1: <3", "2: 3"])
  expect summary(each(db + api + web, web + api + db)).sites == ["api 1", "web 1"]
}

test "each stretch may get a bridge, and the group is shown once" with scenarios {
  input = """
    service app from 1.0 to 3.0
      release 1.0
        calls db 12.x
      release 2.0 required
        calls db 13.x
      release 3.0
        calls db 14.x
    service db from 12 to 14
      release 12
      release 13 required
      release 14
    """
  expect_report(input, 1, """
    No safe order exists among the listed releases.

    Cycle: app -> db -> app (each waits for the next)
      Upgrades come to a stop at app 1.0, db 12:
        app can't go to 2.0, because app 2.0 needs db 13.x, not 12
        db can't go to 13, because app 1.0 needs db 12.x, not 13

    Bridge release needed: app 1.0.1 (between 1.0 and 2.0)
      It has to be able to call db 12, db 13.
      List it in the file as:
        release 1.0.1
          calls db 12 || 13

    Bridge release needed: app 2.0.1 (between 2.0 and 3.0)
      It has to be able to call db 13, db 14.
      List it in the file as:
        release 2.0.1
          calls db 13 || 14

    Once those bridges exist, this order is safe:
      1.  app  1.0 -> 1.0.1  (bridge)
      2.  db   12 -> 13      (required stop)
      3.  app  1.0.1 -> 2.0  (required stop)
      4.  app  2.0 -> 2.0.1  (bridge)
      5.  db   13 -> 14
      6.  app  2.0.1 -> 3.0
    """)
}

test "the service that's called gets the bridge if a required caller can't do without"
    with scenarios {
  input = """
    service api from 1 to 3
      release 1
        calls db >=14
      release 2 required
        calls db 15.1
      release 3
        calls db >=14
    service db from 14 to 16
      release 14
      release 16
    """
  expect_report(input, 1, """
    No safe order exists among the listed releases.

    Blocked: api waits for db, which is at its target
      Upgrades come to a stop at api 1, db 16:
        api can't go to 2, because api 2 needs db 15.1, not 16

    Bridge release needed: db 15.1 (between 14 and 16)
      It has to serve api 1, api 2, api 3.
      List it in the file as:
        release 15.1

    Once that bridge exists, this order is safe:
      1.  db   14 -> 15.1  (bridge)
      2.  api  1 -> 2      (required stop)
      3.  api  2 -> 3
      4.  db   15.1 -> 16
    """)
}

test "a caller gets the bridge, though it has a caller of its own" with scenarios {
  input = """
    service db from 1 to 2
      release 1
      release 2
    service api from 1 to 3
      release 1
        calls db 1
      release 2
        calls db 2
      release 3
        calls db 1 || 2
    service web from 1 to 2
      release 1
        calls api <=2
      release 2
        calls api >=2
    """
  expect_report(input, 1, """
    No safe order exists among the listed releases.

    Cycle: db -> api -> db (each waits for the next)
      Upgrades come to a stop at db 1, api 1, web 1:
        db can't go to 2, because api 1 needs db 1, not 2
        api can't go to 2, because api 2 needs db 2, not 1
        api can't go to 3, because web 1 needs api <=2, not 3
        web can't go to 2, because web 2 needs api >=2, not 1

    Bridge release needed: api 1.0.1 (between 1 and 2)
      It has to be able to call db 1, db 2.
      It has to serve web 1.
      List it in the file as:
        release 1.0.1
          calls db 1 || 2

    Once that bridge exists, this order is safe:
      1.  api  1 -> 1.0.1  (bridge)
      2.  db   1 -> 2
      3.  api  1.0.1 -> 2  (intermediate stop)
      4.  web  1 -> 2
      5.  api  2 -> 3
    """)
}

test "a caller gets the bridge, though it also calls its own copies" {
  file = """
    service db from 1 to 2
      release 1
      release 2
    service api from 1 to 3
      release 1
        calls db 1
        calls api *
      release 2
        calls db *
        calls api >=2
      release 3
        calls db 2
        calls api *
    """
  proposal = proposal_for(file)
  [bridge] = proposal.bridges else panic("expected one bridge")
  expect proposal.fleet.services[bridge.pin.service].name == "api" and bridge.widened.is_empty()
}
