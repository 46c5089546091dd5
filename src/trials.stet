// Tries out bridges that work with everything, to learn which stretches need one.
//
// Where such a bridge is in its stretch makes no difference, since the service can move to it from
// the start of the stretch, and go from it to the end.
import ./clashes { Clashes }
import ./dead_ends { DeadEnd }
import ./deadlocks { Wait }
import ./fleets { Fleet, Pin, Release }
import ./search

// A service with no required release gets its bridge by leaving the search, since it could move to
// the bridge first and leave it last. Any other has a slot just before the end of each stretch. An
// empty slot repeats the release before it, which changes nothing, and a filled one has no clashes.
//
// Pins that are passed in or out refer to the user's fleet, which has no slots.
pub type Trial {
  clashes: Clashes,
  slots: List<List<Int>>,  // for each service, their positions
  filled: Set<Pin> = Set(),
  known: List<DeadEnd>,
  pub readonly members: List<Int>,  // the services that are still in the search
}

// It starts with no bridges. The dead ends that are `known` are those of the `listed` clashes.
pub fn Trial.new(fleet: Fleet, listed: Clashes, take known: List<DeadEnd>) -> Trial {
  slots = listed.services().map(service => slots_of(listed, service))
  known.retain(end => end.spans.all(span => slots[span.service].is_empty()))
  clashes = if slots.all(own => own.is_empty()) {
    copy listed
  } else {
    Clashes(with_slots(fleet, slots))
  }

  Trial { clashes, slots, known, members: listed.services() }
}

fn slots_of(listed: Clashes, service: Int) -> List<Int> {
  if listed.required[service].is_empty() { return [] }
  ends = (copy listed.required[service]) + [listed.target(service)]
  List.filled_by(ends.size, stretch => ends[stretch] + stretch)
}

fn with_slots(take fleet: Fleet, slots: [List<Int>]) -> Fleet {
  for service, own in slots {
    edit releases = fleet.services[service].releases
    for slot in own {
      releases.insert(slot, Release { ..releases[slot - 1], is_marked: false })
    }
  }

  fleet
}

// The slot of the stretch that this site is in.
fn Trial.slot(self, site: Pin) -> Pin? {
  release = try @slots[site.service].first_where(slot => {
    @as_listed(Pin { ..site, release: slot }).release >= site.release
  })

  Pin { ..site, release }
}

fn Trial.as_listed(self, pin: Pin) -> Pin {
  pin.shifted(-@slots[pin.service].count(slot => slot <= pin.release))
}

// Whether the stretch that this site is in has a bridge.
pub fn Trial.has_bridge(self, site: Pin) -> Bool {
  if @slot(site) is some(slot) { @filled.has(slot) } else { not @members.has(site.service) }
}

pub fn Trial.add_bridge(edit self, site: Pin) {
  slot = @slot(site) else {
    @members.retain(service => service != site.service)
    return
  }

  @filled.add(slot)
  for other in @clashes.all_with(slot) { @clashes.remove(slot, other) }

  // A dead end that relies on another has all of its services, so the rest still hold.
  @known.retain(end => end.spans.all(span => span.service != site.service))
}

pub fn Trial.remove_bridge(edit self, site: Pin) {
  slot = @slot(site) else {
    @members.push(site.service)
    return
  }

  _ = @filled.swap_remove(slot)
  for other in @clashes.all_with(slot.shifted(-1)) { @clashes.add(slot, other) }
}

// If these services have no safe order by themselves, returns some of them that have none either.
pub fn Trial.stuck_among(edit self, services: [Int]) -> List<Int>? {
  present = Set.of(@members)
  members = services.filter(service => present.has(service))
  :impossible(end) = search.find_order(@clashes, members, edit @known) else return none
  end.services()
}

// A group that's still stuck, and wouldn't be without any one member.
pub fn Trial.stuck_group(edit self) -> List<Int>? {
  deadlocks.stuck_group(@clashes, @members, edit @known)
}

// The patient standstill of these services, and what each waits for there: a live release, or a
// required one that has yet to run.
pub fn Trial.patient_standstill(self, services: [Int]) -> (List<Pin>, List<Wait>) {
  state = search.patient_standstill(@clashes, services)
  upcoming = state.flat_map(pin => {
    @clashes.required[pin.service]
      .filter(release => release > pin.release)
      .map(release => Pin { ..pin, release })
  })

  blockers = (copy state) + upcoming
  waits = state
    .flat_map(pin => deadlocks.waits_of(@clashes, blockers, pin))
    .map(wait => Wait { blocked: @as_listed(wait.blocked), blocker: @as_listed(wait.blocker) })
  (state.map(pin => @as_listed(pin)), waits)
}
