import random
import ./avoidance
import ./fleet_file
import ./model

fn order_of(upgrades: [(Int, Int, Int)]) -> List<Upgrade> {
  upgrades.map(((service, from, to)) => Upgrade { service, from, to })
}

test "an order has to lead from the current versions to the targets" {
  fleet = fleet_file.parse("service a from 1 to 3\nrelease 1\nrelease 2\nrelease 3")
  expect check_order(fleet, order_of([(0, 0, 2)]))
  expect check_order(fleet, order_of([(0, 0, 1), (0, 1, 2)]))
  expect not check_order(fleet, [])
  expect not check_order(fleet, order_of([each((0, 0, 1), (0, 1, 2), (0, 0, 3), (1, 0, 2))]))
  expect not check_order(fleet, order_of([(0, 0, 2), (0, 2, 1), (0, 1, 2)]))
}

test "an order has to stop at a required release" {
  fleet =
    fleet_file.parse("service a from 1 to 4\nrelease 1\nrelease 2\nrelease 3 required\nrelease 4")
  expect check_order(fleet, order_of([(0, 0, 2), (0, 2, 3)]))
  expect not check_order(fleet, order_of([(0, 0, 3)]))
  expect not check_order(fleet, order_of([(0, 0, 1), (0, 1, 3)]))
}

test "old and new copies of a service that calls itself have to accept each other" {
  (old_range, new_range) = (each("1", "*"), each("2", "*"))
  fleet = fleet_file.parse(
    "service a from 1 to 2\nrelease 1\ncalls a {old_range}\nrelease 2\ncalls a {new_range}"
  )
  expect check_order(fleet, order_of([(0, 0, 1)])) == (old_range == "*" and new_range == "*")
}

test "the check agrees with the model on shuffled orders" {
  marks = each(0.0, 0.3)
  var safe_count = 0
  for seed in 0..2000 {
    world = model.random_world(seed, marks: marks)
    var rng = random.new(-seed), order = List<Upgrade>(), state = world.services.map(_ => 0)
    for _ in 0..40 {
      service = rng.below(state.size)
      to = rng.below(world.services[service].size)
      if to > state[service] {
        order.push(Upgrade { service, from: state[service], to })
        state[service] = to
      }
    }

    expected = world.is_safe(order.map(upgrade => (upgrade.service, upgrade.to)))
    expect check_order(fleet_file.parse(world.file()), order) == expected
    if expected { safe_count += 1 }
  }

  expect 400 < safe_count < 1600
}

test "a plan may not have an avoided number in that service, however it's spelled" {
  start = "service a from 1 to 2\nrelease 1\nrelease 2\n"
  fleet = avoidance.without(fleet_file.parse(start + "release 1.5"), ["a@1.5"])
  expect check_avoided(fleet, fleet_file.parse(start + "release 1.5.1"))
  expect not check_avoided(fleet, fleet_file.parse(start + "release 1.5.0"))
}
