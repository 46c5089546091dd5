// Which releases can't be live at the same time, and which can't be skipped. This is all that the
// search knows of a fleet.
import bitset { BitSet }
import ./fleets { Fleet, Pin }
import ./safety { accepts }

pub type Clashes {
  // For each release of each service, the releases that it clashes with, by their service.
  rows: List<List<Map<Int, BitSet>>>,
  // For each service, the others that it has had a clash with.
  pub readonly neighbors: List<Set<Int>>,
  // For each service, its required releases, oldest first.
  pub readonly required: List<List<Int>>,
}

pub fn Clashes.new(fleet: Fleet) -> Clashes {
  var clashes = Clashes {
    rows: fleet.services.map(service => service.releases.map(_ => Map<Int, BitSet>())),
    neighbors: fleet.services.map(_ => Set<Int>()),
    required: List.filled_by(fleet.services.size, service => {
      fleet.pins(service).filter(pin => fleet.is_required(pin)).map(pin => pin.release)
    }),
  }

  for service in 0..fleet.services.size {
    for caller in fleet.pins(service) { clashes.add_calls(fleet, caller) }
  }

  clashes
}

fn Clashes.add_calls(edit self, fleet: Fleet, caller: Pin) {
  for call in fleet.release(caller).calls {
    for callee in fleet.pins(call.service) {
      if not call.range.admits(fleet.release(callee).version) { @add(caller, callee) }
    }
  }

  // A release that rejects its own copies can never run, so no upgrade may lead to it or from it.
  if not accepts(fleet, caller, caller) {
    for other in fleet.pins(caller.service) { @add(caller, other) }
  }
}

pub fn Clashes.add(edit self, a: Pin, b: Pin) {
  for (one, other) in [(a, b), (b, a)] {
    @rows[one.service][one.release].get_or_insert(other.service, BitSet()).add(other.release)
    if one.service != other.service { @neighbors[one.service].add(other.service) }
  }
}

pub fn Clashes.remove(edit self, a: Pin, b: Pin) {
  for (one, other) in [(a, b), (b, a)] {
    if edit @rows[one.service][one.release].get(other.service) is some(releases) {
      releases.remove(other.release)
    }
  }
}

pub fn Clashes.all_with(self, pin: Pin) -> List<Pin> {
  var others = List<Pin>()
  for service, releases in @row(pin) {
    for release in releases.iter() { others.push(Pin { service, release }) }
  }

  others
}

pub fn Clashes.row(self, pin: Pin) -> read Map<Int, BitSet> { @rows[pin.service][pin.release] }

pub fn Clashes.has(self, a: Pin, b: Pin) -> Bool {
  @row(a).get(b.service) is some(releases) and releases.has(b.release)
}

pub fn Clashes.services(self) -> List<Int> { List.filled_by(@rows.size, service => service) }

pub fn Clashes.target(self, service: Int) -> Int { @rows[service].size - 1 }

pub fn Clashes.is_target(self, pin: Pin) -> Bool { pin.release == @target(pin.service) }

pub fn Clashes.is_required(self, pin: Pin) -> Bool { @required[pin.service].has(pin.release) }

// The farthest that one upgrade can go from this release: the next required one, or the target.
pub fn Clashes.reach(self, service: Int, from: Int) -> Int {
  @required[service].first_where(release => release > from) else @target(service)
}

// The releases that a bridge could follow.
pub fn Clashes.gaps(self, service: Int) -> List<Pin> {
  List.filled_by(@target(service), release => Pin { service, release })
}
