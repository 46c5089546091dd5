// A drawn world may have a required release that can never run. The program reports that before it
// looks for a deadlock or a bridge, so the tests of those need worlds that have none.
import ./fleet_file
import ./fleets { Fleet }
import ./model { World }
import ./obstacles

// The world as the program reads it, or none if it has such a release.
pub fn runnable_fleet(world: World) -> Fleet? {
  fleet = fleet_file.parse(world.file())
  if obstacles.find(fleet).is_empty() { fleet } else { none }
}

// The world's file, with the marks taken off those releases. Most larger worlds have some.
pub fn with_runnable_marks(take world: World) -> Text {
  for obstacle in obstacles.find(fleet_file.parse(world.file())) {
    _ = world.marked.swap_remove((obstacle.required.service, obstacle.required.release))
  }

  world.file()
}
