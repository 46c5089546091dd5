import random
import ./model
import ./runnable { runnable_fleet }

test "a trial is stuck just when the model is, as bridges come and go" {
  set_time_limit(120s)
  var stuck_count = 0, freed_count = 0
  for seed in 0..1000 {
    world = model.random_world(seed, max_services: 4, marks: 0.5)
    fleet = runnable_fleet(world) else continue
    if world.has_safe_order() { continue }

    clashes = Clashes(fleet)
    gaps = clashes.services().flat_map(service => clashes.gaps(service))
    var rng = random.new(seed), trial = Trial(fleet, clashes, []), sites = List<Pin>()
    for _ in 0..8 {
      site = gaps[rng.below(gaps.size)]
      if sites.find_where(other => fleet.stretch(site).has(other)) is some(at) {
        trial.remove_bridge(sites.remove(at))
      } else {
        trial.add_bridge(site)
        sites.push(site)
      }

      is_stuck =
        not world.with_bridges(sites.map(pin => (pin.service, pin.release))).has_safe_order()
      expect (trial.stuck_among(clashes.services()) is not none) == is_stuck
      if is_stuck { stuck_count += 1 } else { freed_count += 1 }
    }
  }

  expect stuck_count > 300 and freed_count > 300
}
