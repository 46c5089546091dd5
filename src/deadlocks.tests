import server/scenarios
import ./main { expect_report }
import ./model
import ./runnable { runnable_fleet }

test "the group is stuck by itself, needs every member for that, and waits in its cycle" {
  marks = each(0.0, 0.5)
  var cycle_sizes = Set<Int>()
  for seed in 0..3000 {
    world = model.random_world(seed, marks: marks)
    fleet = runnable_fleet(world) else continue
    clashes = Clashes(fleet)
    var known = List<DeadEnd>()
    deadlock = find(clashes, clashes.services(), edit known) else continue
    members = deadlock.state.map(pin => pin.service)
    expect not world.only(members).has_safe_order()
    for member in members {
      expect world.only(members.filter(other => other != member)).has_safe_order()
    }

    for wait in deadlock.waits {
      expect deadlock.state.has(wait.blocker)
      expect not world.all_work_together(
        [wait.blocked, wait.blocker].map(pin => (pin.service, pin.release))
      )
    }

    for at, pin in deadlock.cycle {
      next = deadlock.cycle[(at + 1) % deadlock.cycle.size]
      expect deadlock.waits.any(
        wait => wait.blocked.service == pin.service and wait.blocker == next
      )
    }

    if deadlock.cycle.is_empty() { expect deadlock.waits.has(deadlock.wait_for_finished(fleet)) }

    cycle_sizes.add(deadlock.cycle.size)
  }

  expect cycle_sizes.has_all(Set.of([1, 2, 3])) and cycle_sizes.has(0) == (marks > 0.0)
}

// With more releases of the service that has finished, or calls to a service's own copies, an
// intermediate stop can be a wrong turn too. README.md gives that limit.
test "a release that's said to be blocked by a neighbor's one upgrade can't run in any order" {
  set_time_limit(120s)
  var blocked_count = 0
  for seed in 0..10000 {
    var world = model.random_world(seed, max_services: 2, max_releases: 5, marks: 0.5)
    for service in 0..world.services.size {
      for edit calls in world.services[service] { calls.retain((callee, _) => callee != service) }
    }

    fleet = runnable_fleet(world) else continue
    clashes = Clashes(fleet)
    var known = List<DeadEnd>()
    deadlock = find(clashes, clashes.services(), edit known) else continue
    if not deadlock.cycle.is_empty() { continue }

    Wait { blocked, blocker } = deadlock.wait_for_finished(fleet)
    if blocker.release > 1 { continue }
    expect not world.reaches(state => state.has((blocked.service, blocked.release)))
    blocked_count += 1
  }

  expect blocked_count > 30
}

// Five services are at a standstill, and each pair is one that waits and the one that it waits for.
fn cycle_of(pairs: [(Int, Int)]) -> List<Int> {
  state = List.filled_by(5, service => Pin { service, release: 0 })
  waits = pairs.map(((from, to)) => Wait { blocked: state[from].shifted(1), blocker: state[to] })
  cycle_in(state, waits).map(pin => pin.service)
}

test "a cycle is found behind waits that lead nowhere, and none is made up" {
  expect cycle_of([(0, 1), (0, 2), (1, 2), (3, 0)]) == []
  expect cycle_of([(0, 1), (1, 2), (0, 3), (3, 0)]) == [0, 3]
  expect cycle_of([(0, 1), (2, 0), (2, 3), (3, 4), (4, 3)]) == [3, 4]
  expect cycle_of([(0, 0), (0, 1), (1, 2)]) == [0]
  expect cycle_of([(0, 0), (0, 1), (1, 0)]) == [0, 1]
}

test "the cycle beyond a required release is shown, and not a block that could be avoided"
    with scenarios {
  input = """
    service db from 1 to 2
      release 1
      release 2
    service api from 1 to 3
      release 1
        calls db *
      release 2 required
        calls db 1
      release 3
        calls db 2
    """
  expect_report(input, 1, """
    No safe order exists among the listed releases.

    Cycle: db -> api -> db (each waits for the next)
      Upgrades come to a stop at db 1, api 2:
        db can't go to 2, because api 2 needs db 1, not 2
        api can't go to 3, because api 3 needs db 2, not 1

    Bridge release needed: api 2.0.1 (between 2 and 3)
      It has to be able to call db 1, db 2.
      List it in the file as:
        release 2.0.1
          calls db 1 || 2

    Once that bridge exists, this order is safe:
      1.  api  1 -> 2      (required stop)
      2.  api  2 -> 2.0.1  (bridge)
      3.  db   1 -> 2
      4.  api  2.0.1 -> 3
    """)
}
