import random
import ./avoidance
import ./drawn_files
import ./fleet_file
import ./listings { Label, Listing }
import ./model
import ./read_back { Answer }
import ./runnable { with_runnable_marks }

// The report that the command would print, which is quicker to get without running it.
pub fn report_for(file: Str, avoided: [Text] = []) -> Text {
  fleet = avoidance.without(fleet_file.parse(file), avoided)
  describe(fleet, planner.plan(fleet))
}

test "the report on a drawn file is true, as it's printed" {
  set_time_limit(120s)
  var counts = Map<Answer, Int>()
  for seed in 0..2000 {
    file = drawn_files.random_file(seed)
    counts.increment(read_back.expect_true(file, report_for(file)))
  }

  // These files have no marks.
  for answer in Answer.all.filter(answer => answer != :unrunnable) { expect counts[answer] > 100 }
}

test "the report on a drawn file with marks is true, as it's printed" {
  set_time_limit(120s)
  var counts = Map<Answer, Int>()
  for seed in 0..3000 {
    file = drawn_files.random_file(seed, marks: 0.5)
    counts.increment(read_back.expect_true(file, report_for(file)))
  }

  for answer in Answer.all { expect counts[answer] > 100 }
}

test "the report on a model's file is true, as it's printed" {
  set_time_limit(120s)
  marks = each(0.0, 0.5)
  for seed in 0..1000 {
    file = model.random_world(seed, marks: marks).file()
    read_back.expect_true(file, report_for(file))
  }
}

// `stet test --for` gives this one new seeds.
test "the report is true for any seed" (seed: Int) {
  file = drawn_files.random_file(seed, marks: each(0.0, 0.5))
  read_back.expect_true(file, report_for(file))
}

// Expects the report's order to work, and the file to have a safe order once it's edited as
// advised.
pub fn expect_advice_works(listing: Listing, report: Str, avoided: [Text] = []) {
  (amended, _) = read_back.expect_order_works(listing, report)
  expect report_for(amended.file(), avoided).starts_with("Safe order")
}

test "following the printed advice makes the rollout go through" {
  set_time_limit(120s)
  marks = each(0.0, 0.4)
  var stuck_count = 0
  for seed in 0..2000 {
    file = model.random_world(seed, max_services: 7, marks: marks).file()
    report = report_for(file)
    if marks > 0.0 and report.contains("can never run") { continue }
    if not report.starts_with("No safe order") { continue }
    expect_advice_works(listings.read(file), report)
    stuck_count += 1
  }

  expect stuck_count > 300
}

test "a drawn file that's edited as the advice says is accepted, and has a safe order" {
  set_time_limit(120s)
  marks = each(0.0, 0.5)
  var with_none_count = 0
  for seed in 0..2000 {
    file = drawn_files.random_file(seed, marks)
    report = report_for(file)
    if not report.contains("Bridge release needed") { continue }
    expect_advice_works(listings.read(file), report)
    if report.contains(" none\n") { with_none_count += 1 }
  }

  expect with_none_count > 0
}

test "a service whose old and new copies can't mix waits for itself" {
  expect report_for("service db from 1 to 2\nrelease 1\ncalls db 1.x\nrelease 2\ncalls db 2.x")
    == """
      No safe order exists among the listed releases.

      Cycle: db -> db (it waits for its own copies)
        Upgrades come to a stop at db 1:
          db can't go to 2, because db 2 needs db 2.x, not 1

      Bridge release needed: db 1.0.1 (between 1 and 2)
        It has to be able to call db 1, db 2.
        It has to serve db 1, db 2.
        List it in the file as:
          release 1.0.1
            calls db 1 || 1.0.1 || 2
        Widen the range of db 2 to admit it:
            calls db 2.x || 1.0.1

      Once that bridge exists, this order is safe:
        1.  db  1 -> 1.0.1  (bridge)
        2.  db  1.0.1 -> 2

      """
}

// Only the release above the target calls ldap, and no release calls mail.
test "a bridge's 'none' lines are for what its rollout calls, in the order of the services" {
  file = """
    service log at 1
      release 1
    service db from 1 to 3
      release 1
        calls mail none
        calls auth none
        calls log none
        calls db 1.x
      release 2
        calls auth none
        calls log none
        calls db 2.x
      release 3
        calls auth 1
        calls log 1
        calls db >=2
      release 4
        calls ldap 1
    service ldap at 1
      release 1
    service mail at 1
      release 1
    service auth at 1
      release 1
    """
  report = report_for(file)
  read_back.expect_true(file, report)
  expect report.contains("""
        release 1.0.1
          calls db 1 || 1.0.1 || 3
          calls log none
          calls auth none
      Widen the range of db 3 to admit it:
    """)
}

test "the report is true of long rollouts with many stretches" {
  set_time_limit(120s)
  var blocked_count = 0, several_count = 0
  for seed in 0..800 {
    file =
      with_runnable_marks(model.random_world(seed, max_services: 4, max_releases: 7, marks: 0.4))
    report = report_for(file)
    read_back.expect_true(file, report)
    if report.contains("\nBlocked: ") { blocked_count += 1 }
    if report.count("Bridge release needed: s0") > 1 { several_count += 1 }
  }

  expect blocked_count > 30 and several_count > 30
}

// Adds a service whose required release needs a version of the callee that comes after `site`.
fn with_demanding_caller(file: Str, site: model.Move, seed: Int) -> Text {
  (callee, needed) = ("s{site.0}", "{site.1 + 1}.5")
  web = """
    service web from 1 to 3
    release 1
    calls {callee} *
    release 2 required
    calls {callee} {needed}
    release 3
    calls {callee} *

    """
  if seed % 2 == 0 { web + file } else { file + web }
}

test "a required release gets the version that it needs, if a bridge could be moved there" {
  set_time_limit(120s)
  marks = each(0.0, 0.4)
  var served_count = 0
  for seed in 0..1500 {
    world = model.random_world(seed, max_services: 3, max_releases: 5, marks: marks)
    var rng = random.new(seed)
    callee = rng.below(world.services.size)
    if world.services[callee].size == 1 { continue }
    wanted = (callee, rng.below(world.services[callee].size - 1))
    file = with_demanding_caller(world.file(), wanted, seed)
    report = report_for(file)
    if read_back.expect_true(file, report) != :stuck { continue }
    if report.contains("needed: s{callee} {wanted.1 + 1}.5 ") {
      served_count += 1
      continue
    }

    // The model's bridges work with everything.
    (_, bridges) = read_back.expect_order_works(listings.read(file), report)
    sites = bridges.map(bridge => {
      service = bridge.service[1..].to_int() else panic("expected a model's service")
      (service, listings.numbers(bridge.version)[0] - 1)
    })

    for moved in sites.filter(site => site.0 == callee) {
      others = sites.filter(site => site != moved)
      expect not world.with_bridges(others + [wanted]).has_safe_order()
    }
  }

  expect served_count > 500
}

// These are too large for the model, but `plan` panics unless each answer passes its proved check.
fn expect_answer_works(file: Str) {
  (listing, report) = (listings.read(file), report_for(file))
  if listing.current() == listing.targets() {
    expect report.starts_with("Nothing to upgrade")
  } else {
    expect_advice_works(listing, report)
  }
}

test "larger fleets get an answer" (seed: Int) {
  set_time_limit(120s)
  expect_answer_works(model.random_world(seed, max_services: 25, max_releases: 8).file())
}

test "larger fleets with required releases get an answer" {
  set_time_limit(120s)
  for seed in 0..100 {
    world = model.random_world(seed, max_services: 15, max_releases: 8, marks: 0.25)
    expect_answer_works(with_runnable_marks(world))
  }
}
