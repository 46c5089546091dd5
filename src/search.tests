import ./fleet_file
import ./model
import ./safety

// Searches the whole fleet, and expects the answer to pass its check. It counts the dead ends too.
fn outcome_of(file: Str) -> (Outcome, Int) {
  fleet = fleet_file.parse(file)
  clashes = Clashes(fleet)
  var ends = List<DeadEnd>()
  outcome = find_order(clashes, clashes.services(), edit ends)
  match outcome {
    :found(order) => expect safety.check_order(fleet, order)
    :impossible(_) => expect dead_ends.check_impossible(fleet, ends)
  }

  (outcome, ends.size)
}

test "an order is found whenever the model has one" {
  marks = each(0.0, 0.4)
  var found_count = 0
  for seed in 0..3000 {
    world = model.random_world(seed, marks: marks)
    match outcome_of(world.file()).0 {
      :found(order) => {
        expect world.is_safe(order.map(upgrade => (upgrade.service, upgrade.to)))
        found_count += 1
      }
      :impossible(_) => expect not world.has_safe_order()
    }
  }

  expect 600 < found_count < 2700
}

// web can go to its target at once, but it would then rule out the stop that db has to make.
fn trap(n: Int) -> Text {
  """
    service web{n} from 1 to 2
      release 1
        calls db{n} none
      release 2
        calls db{n} 1 || 3
    service db{n} from 1 to 3
      release 1
        calls db{n} none
      release 2
        calls db{n} none
      release 3
        calls db{n} >=2

    """
}

test "upgrades that block others are undone, without trying every combination" {
  expect outcome_of(List.filled_by(60, trap).join("")).0 is :found(order) and order.size == 180
}

test "a stuck ring is one dead end, however many patch releases could be tried" {
  var file = ""
  for n in 0..40 {
    next = "s{(n + 1) % 40}"
    file.add("service s{n} from 1 to 2\n")
    for release in ["1", "1.1", "1.2"] { file.add("release {release}\ncalls {next} none\n") }
    file.add("release 2\ncalls {next} 2\n")
  }

  expect outcome_of(file) is (:impossible(_), 1)
}

test "a dead end may span a release that rejects its own copies" {
  file = """
    service db from 1 to 4
      release 1
        calls db none
      release 2
        calls db 1 || 4
      release 3
        calls db none
      release 4
        calls db 2 || 4
    """
  expect outcome_of(file).0 is :impossible(_)
}
