// Which answer a fleet gets: an order, with its required releases, or the calls that rule out any.
import server/scenarios
import ./bridges { expect_advice_works }
import ./listings
import ./main { expect_report }
import ./model
import ./report { report_for }
import ./runnable { with_runnable_marks }

test "a neighbor waits until a required release has come and gone" with scenarios {
  input = """
    service db from 14 to 15
      release 14
      release 15
    service api from 1 to 4
      release 1
        calls db >=14
      release 2 required   # migrates the data
        calls db 14.x
      release 3
        calls db 14.x || 15.x
      release 4
        calls db 15.x
    """
  expect_report(input, 0, """
    Safe order, 4 upgrades:
      1.  api  1 -> 2    (required stop)
      2.  api  2 -> 3    (intermediate stop)
      3.  db   14 -> 15
      4.  api  3 -> 4
    """)
}

test "a mark only counts strictly between the current release and the target" with scenarios {
  input = """
    service db from 12 to 15
      release 16 required
      release 15 required
      release 14 required
      release 13.5
      release 13 required
      release 12 required
      release 11 required
    """
  expect_report(input, 0, """
    Safe order, 3 upgrades:
      1.  db  12 -> 13  (required stop)
      2.  db  13 -> 14  (required stop)
      3.  db  14 -> 15
    """)
}

test "names the calls that are unsupported at either end" with scenarios {
  input = """
    service web from 1 to 2
      release 1
        calls db <14
      release 2
        calls db 15.x
    service db at 14
      release 14
    """
  expect_report(input, 1, """
    No safe order: it would begin or end in an unsupported state.

    At the current versions:
      web 1 needs db <14, not 14

    At the target versions:
      web 2 needs db 15.x, not 14
    """)
}

test "names the calls that keep each required release from ever running" with scenarios {
  input = """
    service reports at 1.0
      release 1.0
        calls db 12.x || 14.x
    service db from 12 to 14
      release 12
        calls auth 5.x
      release 13 required
        calls auth 4.x
      release 14
        calls auth 5.x
    service api from 1 to 3
      release 1
        calls api *
      release 2 required
        calls api 1.x || 3.x
      release 3
        calls api *
    service auth at 5.1
      release 5.1
    """
  expect_report(input, 1, """
    No safe order: a required release can never run.

    While db 13 is live:
      reports 1.0 needs db 12.x || 14.x, not 13
      db 13 needs auth 4.x, not 5.1

    While api 2 is live:
      api 2 needs api 1.x || 3.x, not 2
    """)
}

test "an unsupported end is reported in place of a release that can never run" with scenarios {
  input = """
    service api from 1 to 3
      release 1
        calls db 14.x
      release 2 required
        calls db 13.x
      release 3
        calls db 15.x
    service db at 14
      release 14
    """
  expect_report(input, 1, """
    No safe order: it would begin or end in an unsupported state.

    At the target versions:
      api 3 needs db 15.x, not 14
    """)
}

// These are too large for the model, but `plan` panics unless each answer passes its proved check.
fn expect_answer_works(file: Str) {
  (listing, report) = (listings.read(file), report_for(file))
  if listing.current() == listing.targets() {
    expect report.starts_with("Nothing to upgrade")
  } else {
    expect_advice_works(listing, report)
  }
}

test "larger fleets get an answer" (seed: Int) {
  set_time_limit(120s)
  expect_answer_works(model.random_world(seed, max_services: 25, max_releases: 8).file())
}

test "larger fleets with required releases get an answer" {
  set_time_limit(120s)
  for seed in 0..100 {
    world = model.random_world(seed, max_services: 15, max_releases: 8, marks: 0.25)
    expect_answer_works(with_runnable_marks(world))
  }
}

test "there's no order if today's versions are unsupported, though an upgrade would mend them"
    with scenarios {
  input = """
    service web from 1 to 2
      release 1
        calls db <=14
      release 2
        calls db >=14
    service db from 14.1 to 15
      release 14.1
      release 15
    """
  expect_report(input, 1, """
    No safe order: it would begin or end in an unsupported state.

    At the current versions:
      web 1 needs db <=14, not 14.1
    """)
}
