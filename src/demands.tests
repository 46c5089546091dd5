// Trimming: the advice asks for no widening, and no call by a bridge, that an order can do without.
import server/scenarios
import ./listings
import ./main { expect_report }
import ./model
import ./read_back
import ./report { report_for }

test "a caller makes an extra stop sooner than have today's range widened" with scenarios {
  input = """
    service db from 14 to 16
      release 14
      release 16
    service api from 1 to 4
      release 1
        calls db 14.x
      release 2
        calls db >=14
      release 3 required
        calls db 15.x
      release 4
        calls db >=15
    """
  expect_report(input, 1, """
    No safe order exists among the listed releases.

    Blocked: api waits for db, which is at its target
      Upgrades come to a stop at db 16, api 2:
        api can't go to 3, because api 3 needs db 15.x, not 16

    Bridge release needed: db 15.0 (between 14 and 16)
      It has to serve api 2, api 3, api 4.
      List it in the file as:
        release 15.0

    Once that bridge exists, this order is safe:
      1.  api  1 -> 2      (intermediate stop)
      2.  db   14 -> 15.0  (bridge)
      3.  api  2 -> 3      (required stop)
      4.  api  3 -> 4
      5.  db   15.0 -> 16
    """)
}

test "a caller makes an extra stop sooner than have its target's range widened" with scenarios {
  input = """
    service db from 1 to 3
      release 1
        calls db *
      release 3
        calls db >=2
    service api from 1 to 3
      release 1
        calls db <3
      release 2
        calls db >=2
      release 3
        calls db >=3
    """
  expect_report(input, 1, """
    No safe order exists among the listed releases.

    Cycle: db -> db (it waits for its own copies)
      Upgrades come to a stop at db 1:
        db can't go to 3, because db 3 needs db >=2, not 1

    Bridge release needed: db 2 (between 1 and 3)
      It has to be able to call db 1, db 3.
      It has to serve db 1, db 3, api 1, api 2.
      List it in the file as:
        release 2
          calls db 1 || 2 || 3

    Once that bridge exists, this order is safe:
      1.  db   1 -> 2  (bridge)
      2.  api  1 -> 2  (intermediate stop)
      3.  db   2 -> 3
      4.  api  2 -> 3
    """)
}

test "a bridge calls another version sooner than have its caller's range widened" with scenarios {
  input = """
    service api from 1 to 3
      release 1
        calls db 1
      release 2
        calls db 2
      release 3
        calls db 1 || 2
    service web from 1 to 2
      release 1
        calls api <=2
      release 2
        calls api >=2
    service db from 1 to 2
      release 1
      release 2
    """
  expect_report(input, 1, """
    No safe order exists among the listed releases.

    Cycle: api -> db -> api (each waits for the next)
      Upgrades come to a stop at api 1, web 1, db 1:
        api can't go to 2, because api 2 needs db 2, not 1
        api can't go to 3, because web 1 needs api <=2, not 3
        web can't go to 2, because web 2 needs api >=2, not 1
        db can't go to 2, because api 1 needs db 1, not 2

    Bridge release needed: api 1.0.1 (between 1 and 2)
      It has to be able to call db 1, db 2.
      It has to serve web 1.
      List it in the file as:
        release 1.0.1
          calls db 1 || 2

    Once that bridge exists, this order is safe:
      1.  api  1 -> 1.0.1  (bridge)
      2.  db   1 -> 2
      3.  api  1.0.1 -> 2  (intermediate stop)
      4.  web  1 -> 2
      5.  api  2 -> 3
    """)
}

test "a service is upgraded first if that spares a bridge from calling its old versions"
    with scenarios {
  input = """
    service api from 1 to 2
      release 1
        calls db 1.x
        calls cache none
      release 2
        calls db 2.x
        calls cache 7.x
    service db from 1 to 2
      release 1
      release 2
    service cache from 5 to 7
      release 5
        calls cache <7
      release 6
        calls cache *
      release 7
        calls cache >=6
    """
  expect_report(input, 1, """
    No safe order exists among the listed releases.

    Cycle: api -> db -> api (each waits for the next)
      Upgrades come to a stop at api 1, db 1:
        api can't go to 2, because api 2 needs db 2.x, not 1
        db can't go to 2, because api 1 needs db 1.x, not 2

    Bridge release needed: api 1.0.1 (between 1 and 2)
      It has to be able to call db 1, db 2, cache 7.
      List it in the file as:
        release 1.0.1
          calls db 1 || 2
          calls cache 7

    Once that bridge exists, this order is safe:
      1.  cache  5 -> 6      (intermediate stop)
      2.  cache  6 -> 7
      3.  api    1 -> 1.0.1  (bridge)
      4.  db     1 -> 2
      5.  api    1.0.1 -> 2
    """)
}

test "a bridge calls another of its own service's releases sooner than have one widened" {
  file = """
    service db from 1 to 3
      release 1
        calls db 1.x
      release 2
        calls db *
      release 3
        calls db >=2
    """
  expect report_for(file).contains("release 1.0.1\n      calls db 1 || 1.0.1 || 2\n\nOnce ")
}

test "the advice asks for no new support that some order could do without" {
  set_time_limit(120s)
  marks = each(0.0, 0.4)
  var widening_count = 0, call_count = 0
  for seed in 0..1000 {
    file = model.random_world(seed, marks: marks).file()
    report = report_for(file)
    if marks > 0.0 and report.contains("can never run") { continue }
    if not report.starts_with("No safe order") { continue }
    listed = listings.read(file)
    (amended, bridges) = read_back.expect_order_works(listed, report)
    widening_count += read_back.expect_widenings_needed(listed, amended, bridges)
    call_count += bridges.sum(bridge => read_back.expect_calls_needed(amended, bridge))
  }

  expect widening_count > 500 and call_count > 500
}

// It's exponential to show that the widening that closes this ring is needed.
test "advice comes in time, and works, when a search for less of it is given up" {
  set_time_limit(120s)
  db = "service db from 1 to 5\n" + List.filled_by(5, at => "release {at + 1}\n").join("")
  var ring = ""
  for service in 0..24 {
    ring.add("service s{service} from 1 to 5\n")
    for release in 1..=5 {
      ring.add("release {release}\ncalls db {release}.x\n")
      ring.add("calls s{(service + 1) % 24} >={release - 1} <{release + 1}\n")
    }
  }

  report = report_for(ring + db)
  read_back.expect_order_works(listings.read(ring + db), report)
  expect report.count("Widen") == 1
}
