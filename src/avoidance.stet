// Takes the releases that the user says to avoid out of a rollout.
import ./fleets { Fleet, Service }
import ./versions { Version }

pub table Reason  | message: Str {
  malformed       | "expected SERVICE@VERSION, such as api@2.5"
  unknown_service | "the file doesn't list that service"
  unknown_release | "the file doesn't list that release"
  current         | "it's the service's current release"
  target          | "it's the service's target"
  required        | "it's a required release, which no order may skip"
}

pub data Refusal { value: Text, reason: Reason }

// Each value is SERVICE@VERSION. Fails with the first that's refused.
pub fn without(take fleet: Fleet, values: [Text]) -> Fleet {
  for value in values {
    avoid(edit fleet, value) catch reason { fail Refusal { value, reason } }
  }

  fleet
}

fn avoid(edit fleet: Fleet, value: Str) {
  (name, some(number)) = value.cut('@') else fail Reason.malformed
  version = versions.parse_version(number) else fail Reason.malformed
  if name.is_empty() { fail Reason.malformed }
  edit service =
    fleet.services.first_where(listed => listed.name == name) else fail Reason.unknown_service
  set_aside(edit service, version)
}

fn set_aside(edit service: Service, version: Version) {
  at = service.releases.find_where(release => release.version.rank == version.rank) else {
    if service.avoids(version) or version.is_among(service.outside) { return }
    fail Reason.unknown_release
  }

  if at == 0 { fail Reason.current }
  if at == service.releases.size - 1 { fail Reason.target }
  if service.releases[at].is_marked { fail Reason.required }
  service.avoided.push(service.releases.remove(at))
}
