import ./dead_ends { DeadEnd }
import ./fleet_file
import ./model { Move, World }
import ./search

// Tries each stop's removal, with the service's next move at each place from there to its own.
fn has_needless_stop(world: World, moves: [Move]) -> Bool {
  for stop, (service, _) in moves {
    distance = moves[stop + 1..].find_where(move => move.0 == service) else continue
    for place in stop..=stop + distance {
      var shorter = moves[..stop] + moves[stop + 1..]
      next = shorter.remove(stop + distance)
      shorter.insert(place, next)
      if world.is_safe(shorter) { return true }
    }
  }

  false
}

test "the order stays safe, and has no stop left that could be skipped" {
  marks = each(0.0, 0.15)
  var shortened_count = 0
  for seed in 0..3000 {
    world = model.random_world(seed, max_releases: 7, marks: marks)
    clashes = Clashes(fleet_file.parse(world.file()))
    var known = List<DeadEnd>()
    :found(order) = search.find_order(clashes, clashes.services(), edit known) else continue
    moves = without_needless(clashes, order).map(upgrade => (upgrade.service, upgrade.to))
    expect world.is_safe(moves) and not has_needless_stop(world, moves)
    if moves.size < order.size { shortened_count += 1 }
  }

  expect shortened_count > 20
}
