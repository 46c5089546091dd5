// Takes the releases that the user says to avoid out of a rollout.
import ./fleets { Fleet, Release, Service }
import ./versions { Version, spells }

pub table Reason  | message: Str {
  malformed       | "expected SERVICE@VERSION, such as api@2.5"
  unknown_service | "the file doesn't list that service"
  unknown_release | "the file doesn't list that release"
  current         | "it's the service's current release"
  target          | "it's the service's target"
  required        | "it's a required release, which no order may skip"
}

pub data Refusal { value: Text, reason: Reason }

// The value is the service's name, '@' and some spelling of the version.
spec fn names(value: Str, service: Str, version: Version) -> Bool {
  value.cut('@') is (name, some(number)) and name == service and spells(number, version.rank)
}

// Just the releases that the values name have been set aside.
spec fn is_without(was: Service, now: Service, values: [Text]) -> Bool {
  now.name == was.name and every release: Release {
    if was.releases.has(release)
        and any value in values { names(value, was.name, release.version) } {
      not now.releases.has(release) and now.avoided.has(release)
    } else {
      now.releases.has(release) == was.releases.has(release)
        and now.avoided.has(release) == was.avoided.has(release)
    }
  }
}

// The harm that avoiding must never do is to move an end of the rollout, or lose a marked release.
spec fn keeps_stops(was: Service, now: Service) -> Bool {
  now.releases.first() == was.releases.first()
    and now.releases.last() == was.releases.last()
    and every release in was.releases { not release.is_marked or now.releases.has(release) }
}

// Each value is SERVICE@VERSION. Fails with the first that's refused.
pub fn without(take fleet: Fleet, values: [Text]) -> Fleet {
  claim if succeeds {
    result.services.size == (old fleet).services.size and every at, was in (old fleet).services {
      is_without(was, result.services[at], values) and keeps_stops(was, result.services[at])
    }
  }

  claim if values.is_empty() { succeeds and result == old fleet }

  for done, value in values {
    invariant every at, was in (old fleet).services {
      is_without(was, fleet.services[at], values[..done])
    }

    invariant every at, was in (old fleet).services { keeps_stops(was, fleet.services[at]) }

    avoid(edit fleet, value) catch reason { fail Refusal { value, reason } }
  }

  fleet
}

fn avoid(edit fleet: Fleet, value: Text) {
  claim if succeeds {
    fleet.services.size == (old fleet).services.size and every at, was in (old fleet).services {
      is_without(was, fleet.services[at], [value]) and keeps_stops(was, fleet.services[at])
    }
  }

  (name, some(number)) = value.cut('@') else fail Reason.malformed
  version = versions.parse_version(number) else fail Reason.malformed
  if name.is_empty() { fail Reason.malformed }
  if not fleet.services.any(service => service.name == name) { fail Reason.unknown_service }

  proof versions.spells_only(number, version)
  for edit service in fleet.services {
    if service.name == name { set_aside(edit service, version) }
  }
}

fn set_aside(edit service: Service, version: Version) {
  claim keeps_stops(old service, service) and service.name == (old service).name
  claim if succeeds {
    every release: Release {
      if (old service).releases.has(release) and release.version.rank == version.rank {
        not service.releases.has(release) and service.avoided.has(release)
      } else {
        service.releases.has(release) == (old service).releases.has(release)
          and service.avoided.has(release) == (old service).avoided.has(release)
      }
    }
  }

  named = service.releases.filter(release => release.version.rank == version.rank)
  if named.is_empty() {
    if service.avoids(version) or version.is_among(service.outside) { return }
    fail Reason.unknown_release
  }

  if service.releases[0].version.rank == version.rank { fail Reason.current }
  if service.releases[service.releases.size - 1].version.rank == version.rank { fail Reason.target }
  if named.any(release => release.is_marked) { fail Reason.required }

  service.releases.retain(release => release.version.rank != version.rank)
  service.avoided.append(named)
}
