// A required release that needs an unlisted version gets a bridge with that number, where it can.
import random
import server/scenarios
import ./bridge_sites { rollout, summary }
import ./bridges { proposal_for }
import ./listings
import ./main { expect_report }
import ./model
import ./read_back
import ./report { report_for }

test "the service that's called gets its bridge where the missing version belongs" {
  mark = each("", " required")
  db = rollout("db", [], ["1", "2{mark}", "3{mark}", "4", "5"])
  api = rollout("api", ["db"], ["1: *", "2 required: 2.5", "3: *"])
  expect summary(db + api).sites == ["db 2"]
}

test "a bridge goes to the stretch that a required release needs, if either would do" {
  db = rollout("db", [], ["1", "2 required", "3"])
  api = rollout("api", ["db"], ["1: *", "2 required: 99", "3: *"])
  web = rollout("web", ["db"], ["1: *", "2 required: 2.5", "3: *"])
  expect summary(each(db + api + web, web + api + db)).sites == ["db 2"]
}

test "a required release runs beside the bridge that it asks for, and not its service's other" {
  proposal = proposal_for("""
    service api from 1 to 3
      release 1
        calls api 1 || 3
        calls db *
      release 2 required
        calls api <=1 || 2
        calls db 1.5
      release 3
        calls api *
        calls db *
    service web from 1 to 4
      release 1
        calls api *
      release 2 required
        calls api 1
      release 3 required
        calls api 2.5
      release 4
        calls api >=2
    service db from 1 to 3
      release 1
        calls db 1 || 3
      release 2
        calls db <=2
      release 3
        calls db *
    """)
  expect proposal.bridges.map(bridge => copy proposal.fleet.release(bridge.pin).version.text)
    == ["1.0.1", "2.5", "1.5"]
}

test "a bridge moves for a required release that can't run beside the listed one that it admits" {
  proposal = proposal_for("""
    service api from 1 to 3
      release 1
        calls db 1
      release 2
        calls db 2
      release 3
        calls db 2
    service db from 1 to 2
      release 1
      release 2
    service web from 1 to 3
      release 1
        calls api *
        calls db *
      release 2 required
        calls api 1 || 2.5
        calls db 2
      release 3
        calls api *
        calls db 2
    """)
  [bridge] = proposal.bridges else panic("expected one bridge")
  expect proposal.fleet.release(bridge.pin).version.text == "2.5" and bridge.widened.is_empty()
}

test "a bridge goes where a required release needs it, whichever cycle it's first needed for"
    with scenarios {
  input = """
    service api from 1 to 3
      release 1
        calls db 1
      release 2
        calls db 2
      release 3
        calls db 2
    service db from 1 to 2
      release 1
      release 2
    service web from 1 to 3
      release 1
        calls api *
        calls db *
      release 2 required
        calls api 2.5
        calls db 2
      release 3
        calls api *
        calls db 2
    """
  expect_report(input, 1, """
    No safe order exists among the listed releases.

    Cycle: api -> db -> api (each waits for the next)
      Upgrades come to a stop at api 1, db 1:
        api can't go to 2, because api 2 needs db 2, not 1
        api can't go to 3, because api 3 needs db 2, not 1
        db can't go to 2, because api 1 needs db 1, not 2

    Blocked: web waits for api, which is at its target
      Upgrades come to a stop at api 3, web 1:
        web can't go to 2, because web 2 needs api 2.5, not 3

    Bridge release needed: api 2.5 (between 2 and 3)
      It has to be able to call db 1, db 2.
      It has to serve web 1, web 2, web 3.
      List it in the file as:
        release 2.5
          calls db 1 || 2

    Once that bridge exists, this order is safe:
      1.  api  1 -> 2.5  (bridge)
      2.  db   1 -> 2
      3.  web  1 -> 2    (required stop)
      4.  web  2 -> 3
      5.  api  2.5 -> 3
    """)
}

// A second bridge, api 2.5, would spare the widening. README.md gives that limit.
test "no bridge is added only to spare a widening, even that of a required release" with scenarios {
  input = """
    service api from 1 to 3
      release 1
        calls db 1
      release 2 required
        calls db 2
      release 3
        calls db 2
    service db from 1 to 2
      release 1
      release 2
    service web from 1 to 3
      release 1
        calls api *
      release 2 required
        calls api 2.5
      release 3
        calls api *
    """
  expect_report(input, 1, """
    No safe order exists among the listed releases.

    Cycle: api -> db -> api (each waits for the next)
      Upgrades come to a stop at api 1, db 1:
        api can't go to 2, because api 2 needs db 2, not 1
        db can't go to 2, because api 1 needs db 1, not 2

    Blocked: web waits for api, which is at its target
      Upgrades come to a stop at api 3, web 1:
        web can't go to 2, because web 2 needs api 2.5, not 3

    Bridge release needed: api 1.0.1 (between 1 and 2)
      It has to be able to call db 1, db 2.
      It has to serve web 1, web 2, web 3.
      List it in the file as:
        release 1.0.1
          calls db 1 || 2
      Widen the range of web 2 to admit it:
          calls api 2.5 || 1.0.1

    Once that bridge exists, this order is safe:
      1.  api  1 -> 1.0.1  (bridge)
      2.  db   1 -> 2
      3.  web  1 -> 2      (required stop)
      4.  web  2 -> 3
      5.  api  1.0.1 -> 2  (required stop)
      6.  api  2 -> 3
    """)
}

// Adds a service whose required release needs a version of the callee that comes after `site`.
fn with_demanding_caller(file: Str, site: model.Move, seed: Int) -> Text {
  (callee, needed) = ("s{site.0}", "{site.1 + 1}.5")
  web = """
    service web from 1 to 3
    release 1
    calls {callee} *
    release 2 required
    calls {callee} {needed}
    release 3
    calls {callee} *

    """
  if seed % 2 == 0 { web + file } else { file + web }
}

test "a required release gets the version that it needs, if a bridge could be moved there" {
  set_time_limit(120s)
  marks = each(0.0, 0.4)
  var served_count = 0
  for seed in 0..1500 {
    world = model.random_world(seed, max_services: 3, max_releases: 5, marks: marks)
    var rng = random.new(seed)
    callee = rng.below(world.services.size)
    if world.services[callee].size == 1 { continue }
    wanted = (callee, rng.below(world.services[callee].size - 1))
    file = with_demanding_caller(world.file(), wanted, seed)
    report = report_for(file)
    if read_back.expect_true(file, report) != :stuck { continue }
    if report.contains("needed: s{callee} {wanted.1 + 1}.5 ") {
      served_count += 1
      continue
    }

    // The model's bridges work with everything.
    (_, bridges) = read_back.expect_order_works(listings.read(file), report)
    sites = bridges.map(bridge => {
      service = bridge.service[1..].to_int() else panic("expected a model's service")
      (service, listings.numbers(bridge.version)[0] - 1)
    })

    for moved in sites.filter(site => site.0 == callee) {
      others = sites.filter(site => site != moved)
      expect not world.with_bridges(others + [wanted]).has_safe_order()
    }
  }

  expect served_count > 500
}
