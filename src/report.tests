// The words of a report, and that what they say is true of the file.
import server/scenarios
import ./avoidance
import ./drawn_files
import ./fleet_file
import ./main { expect_report }
import ./model
import ./read_back { Answer }
import ./runnable { with_runnable_marks }

// The report that the command would print, which is quicker to get without running it.
pub fn report_for(file: Str, avoided: [Text] = []) -> Text {
  fleet = avoidance.without(fleet_file.parse(file), avoided)
  describe(fleet, planner.plan(fleet))
}

test "the report on a drawn file is true, as it's printed" {
  set_time_limit(120s)
  var counts = Map<Answer, Int>()
  for seed in 0..2000 {
    file = drawn_files.random_file(seed)
    counts.increment(read_back.expect_true(file, report_for(file)))
  }

  // These files have no marks.
  for answer in Answer.all.filter(answer => answer != :unrunnable) { expect counts[answer] > 100 }
}

test "the report on a drawn file with marks is true, as it's printed" {
  set_time_limit(120s)
  var counts = Map<Answer, Int>()
  for seed in 0..3000 {
    file = drawn_files.random_file(seed, marks: 0.5)
    counts.increment(read_back.expect_true(file, report_for(file)))
  }

  for answer in Answer.all { expect counts[answer] > 100 }
}

test "the report on a model's file is true, as it's printed" {
  set_time_limit(120s)
  marks = each(0.0, 0.5)
  for seed in 0..1000 {
    file = model.random_world(seed, marks: marks).file()
    read_back.expect_true(file, report_for(file))
  }
}

// `stet test --for` gives this one new seeds.
test "the report is true for any seed" (seed: Int) {
  file = drawn_files.random_file(seed, marks: each(0.0, 0.5))
  read_back.expect_true(file, report_for(file))
}

test "a service whose old and new copies can't mix waits for itself" {
  expect report_for("service db from 1 to 2\nrelease 1\ncalls db 1.x\nrelease 2\ncalls db 2.x")
    == """
      No safe order exists among the listed releases.

      Cycle: db -> db (it waits for its own copies)
        Upgrades come to a stop at db 1:
          db can't go to 2, because db 2 needs db 2.x, not 1

      Bridge release needed: db 1.0.1 (between 1 and 2)
        It has to be able to call db 1, db 2.
        It has to serve db 1, db 2.
        List it in the file as:
          release 1.0.1
            calls db 1 || 1.0.1 || 2
        Widen the range of db 2 to admit it:
            calls db 2.x || 1.0.1

      Once that bridge exists, this order is safe:
        1.  db  1 -> 1.0.1  (bridge)
        2.  db  1.0.1 -> 2

      """
}

// Only the release above the target calls ldap, and no release calls mail.
test "a bridge's 'none' lines are for what its rollout calls, in the order of the services" {
  file = """
    service log at 1
      release 1
    service db from 1 to 3
      release 1
        calls mail none
        calls auth none
        calls log none
        calls db 1.x
      release 2
        calls auth none
        calls log none
        calls db 2.x
      release 3
        calls auth 1
        calls log 1
        calls db >=2
      release 4
        calls ldap 1
    service ldap at 1
      release 1
    service mail at 1
      release 1
    service auth at 1
      release 1
    """
  report = report_for(file)
  read_back.expect_true(file, report)
  expect report.contains("""
        release 1.0.1
          calls db 1 || 1.0.1 || 3
          calls log none
          calls auth none
      Widen the range of db 3 to admit it:
    """)
}

test "the report is true of long rollouts with many stretches" {
  set_time_limit(120s)
  var blocked_count = 0, several_count = 0
  for seed in 0..800 {
    file =
      with_runnable_marks(model.random_world(seed, max_services: 4, max_releases: 7, marks: 0.4))
    report = report_for(file)
    read_back.expect_true(file, report)
    if report.contains("\nBlocked: ") { blocked_count += 1 }
    if report.count("Bridge release needed: s0") > 1 { several_count += 1 }
  }

  expect blocked_count > 30 and several_count > 30
}

test "a bridge says 'none' for a service that only a later release calls" with scenarios {
  input = """
    service orders from 1.0 to 3.0
      release 1.0
        calls cache none
        calls billing 3.x
      release 2.0
        calls cache none
        calls billing 4.x
      release 3.0
        calls cache 7.x
        calls billing 4.x
    service cache at 7.2
      release 7.2
    service billing from 3.2 to 4.0
      release 3.2
      release 4.0
    """
  expect_report(input, 1, """
    No safe order exists among the listed releases.

    Cycle: orders -> billing -> orders (each waits for the next)
      Upgrades come to a stop at orders 1.0, billing 3.2:
        orders can't go to 2.0, because orders 2.0 needs billing 4.x, not 3.2
        orders can't go to 3.0, because orders 3.0 needs billing 4.x, not 3.2
        billing can't go to 4.0, because orders 1.0 needs billing 3.x, not 4.0

    Bridge release needed: orders 1.0.1 (between 1.0 and 2.0)
      It has to be able to call billing 3.2, billing 4.0.
      List it in the file as:
        release 1.0.1
          calls billing 3.2 || 4.0
          calls cache none

    Once that bridge exists, this order is safe:
      1.  orders   1.0 -> 1.0.1  (bridge)
      2.  billing  3.2 -> 4.0
      3.  orders   1.0.1 -> 3.0
    """)
}
