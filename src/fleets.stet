// The services of a rollout, their releases, and the upgrades between those.
import ./versions { Version, VersionRange }

// A service is known by its position in `services`.
pub data Fleet { services: List<Service> }

// The releases go from the current one to the target, and each is known by its position.
pub data Service {
  name: Text,
  releases: List<Release>,
  outside: List<Version>,       // those that are listed below the current one or above the target
  avoided: List<Release> = [],  // those that --avoid took out of `releases`
}

// `is_marked` is whether its line ends with 'required'.
pub data Release { version: Version, calls: List<Call>, is_marked: Bool = false }

pub data Call { service: Int, range: VersionRange }

// One release of one service.
pub data Pin { service: Int, release: Int }

// The caller's range doesn't admit the callee.
pub data BadCall { caller: Pin, callee: Pin }

pub data Upgrade { service: Int, from: Int, to: Int }

pub fn Fleet.release(self, pin: Pin) -> edit Release {
  @services[pin.service].releases[pin.release]
}

pub fn Fleet.target(self, service: Int) -> Int { @services[service].releases.size - 1 }

// A mark has no effect on the current release or the target.
pub fn Fleet.is_required(self, pin: Pin) -> Bool {
  0 < pin.release < @target(pin.service) and @release(pin).is_marked
}

pub fn Fleet.pins(self, service: Int) -> List<Pin> {
  List.filled_by(@services[service].releases.size, release => Pin { service, release })
}

// The releases that a bridge could follow, and be in the same stretch as one after `site`.
pub fn Fleet.stretch(self, site: Pin) -> List<Pin> {
  pins = @pins(site.service)
  first = pins[..site.release + 1].find_last_where(pin => @is_required(pin)) else 0
  end = pins.find_where(pin => pin.release > site.release and @is_required(pin))
    else @target(site.service)
  pins[first..end]
}

// Every call that a required release makes.
pub fn Fleet.required_calls(self) -> List<Call> {
  List
    .filled_by(@services.size, service => @pins(service))
    .flatten()
    .filter(pin => @is_required(pin))
    .flat_map(pin => copy @release(pin).calls)
}

// A bridge does the work of the releases on both sides of it, so it calls whatever either does.
pub fn Fleet.callees_around(self, bridge: Pin) -> List<Int> {
  calls = [-1, 1].flat_map(side => @release(bridge.shifted(side)).calls.map(call => call.service))
  Set.of(calls).keys()
}

// The services that any of its releases calls, in the file's order.
pub fn Service.callees(self) -> List<Int> {
  claim every callee: Int {
    result.has(callee) == any release in @releases {
      any call in release.calls { call.service == callee }
    }
  }

  Set.of(@releases.flat_map(release => release.calls.map(call => call.service))).keys().sorted()
}

spec fn is_called_in(releases: [Release], callee: Int) -> Bool {
  any release in releases {
    any call in release.calls { call.service == callee }
  }
}

// The file has to mention each of these in every release of its rollout, since avoided releases are
// still listed there.
pub fn Service.callees_in_file(self) -> List<Int> {
  claim every callee: Int {
    result.has(callee) == (is_called_in(@releases, callee) or is_called_in(@avoided, callee))
  }

  of_avoided = @avoided.flat_map(release => release.calls.map(call => call.service))
  Set.of(@callees() + of_avoided).keys().sorted()
}

pub fn Service.avoids(self, version: Version) -> Bool {
  @avoided.any(release => release.version.rank == version.rank)
}

pub fn Release.call_to(self, service: Int) -> edit Call? {
  @calls.first_where(call => call.service == service)
}

pub fn Pin.shifted(self, distance: Int) -> Pin { Pin { ..self, release: @release + distance } }

pub fn Upgrade.before(self) -> Pin { Pin { service: @service, release: @from } }
pub fn Upgrade.after(self) -> Pin { Pin { service: @service, release: @to } }
