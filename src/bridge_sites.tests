import ./fleet_file
import ./model

test "the chosen services are enough, and none could be left out" {
  for seed in 0..2000 {
    world = model.random_world(seed)
    fleet = fleet_file.parse(world.file())
    table = Clashes(fleet)
    choice = choose(fleet, table, [])
    rest = table.services().filter(service => choice.sites.all(site => site.service != service))
    expect world.only(rest).has_safe_order()
    for site in choice.sites {
      expect not world.only(rest + [site.service]).has_safe_order()
      expect choice.deadlocks.any(deadlock => deadlock.cycle.has(site))
    }
  }
}

// Each of the service's two releases works only with the same release of those that it calls.
fn lockstep(name: Str, callees: [Str]) -> Text {
  var text = "service {name} from 1 to 2\n"
  for release in 1..=2 {
    text.add("release {release}\n")
    for callee in callees { text.add("calls {callee} {release}.x\n") }
  }

  text
}

fn summary(file: Str) -> (Int, List<Text>) {
  fleet = fleet_file.parse(file)
  choice = choose(fleet, Clashes(fleet), [])
  (choice.deadlocks.size, choice.sites.map(site => copy fleet.services[site.service].name).sorted())
}

test "callers are preferred, and then the service that's in the most deadlocks" {
  spokes = lockstep("a", ["hub"]) + lockstep("b", ["hub"])
  expect summary(lockstep("hub", []) + spokes) == (2, ["a", "b"])
  expect summary(spokes + lockstep("hub", ["a", "b"])) == (2, ["hub"])
}
