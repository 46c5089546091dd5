import ./fleet_file
import ./model

test "the group is stuck by itself, needs every member for that, and waits in its cycle" {
  var cycle_sizes = Set<Int>()
  for seed in 0..3000 {
    world = model.random_world(seed)
    table = Clashes(fleet_file.parse(world.file()))
    var known = List<DeadEnd>()
    deadlock = find(table, table.services(), edit known) else continue
    members = deadlock.state.map(pin => pin.service)
    expect not world.only(members).has_safe_order()
    for member in members {
      expect world.only(members.filter(other => other != member)).has_safe_order()
    }

    for wait in deadlock.waits {
      expect deadlock.state.has(wait.blocker)
      expect not world.all_work_together(
        [wait.blocked, wait.blocker].map(pin => (pin.service, pin.release))
      )
    }

    for at, pin in deadlock.cycle {
      next = deadlock.cycle[(at + 1) % deadlock.cycle.size]
      expect deadlock.waits.any(
        wait => wait.blocked.service == pin.service and wait.blocker == next
      )
    }

    cycle_sizes.add(deadlock.cycle.size)
  }

  expect cycle_sizes.has_all(Set.of([1, 2, 3])) and not cycle_sizes.has(0)
}
