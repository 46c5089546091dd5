// Works out what each bridge release has to support.
import ./asked_gaps { Request }
import ./demands { Trimmer }
import ./fleets { Call, Fleet, Pin, Release, Upgrade }
import ./orders { live_with }
import ./versions { Version }

// A caller's range, once it admits a bridge and any earlier one that it was widened for.
pub data Widening { caller: Pin, call: Call }

pub data Bridge {
  site: Pin,  // the release that it follows, by its position in the user's fleet
  pin: Pin,
  callees: List<Pin>,       // the other releases that it calls while it's live
  callers: List<Pin>,       // the other releases that call it while it's live
  widened: List<Widening>,  // those of them whose ranges had to be changed to admit it
}

// The fleet with the bridges added, and a safe order for it. All pins but the sites refer to this
// fleet.
pub data Proposal { fleet: Fleet, bridges: List<Bridge>, order: List<Upgrade> }

// Adds a bridge after each site, or elsewhere in its stretch if a required release needs it there.
// A service's sites come oldest first, one to a stretch. There must be a safe order if the bridges
// work with everything, and none if any of them is left out.
pub fn propose(fleet: Fleet, sites: [Pin]) -> Proposal {
  var draft = Draft(fleet, sites)
  loop {
    // A bridge moves at most once, so this ends even if required releases pull it both ways.
    wanted = List.filled_by(sites.size, at => {
      site = draft.sites[at]
      if site != sites[at] { return site }
      asked_gaps.most_asked_for(fleet, draft.requests(site.service), site)
    })

    if wanted == draft.sites { break }
    draft = Draft(fleet, wanted)
  }

  // Only now do avoided numbers count, so advice that has none is as if they weren't listed.
  draft.taken = fleet.services.map(service => service.avoided.map(release => release.version))
  draft.settle()
  draft.proposal()
}

// The fleet with bridges that have their numbers, but not yet their ranges.
type Draft {
  fleet: Fleet,
  sites: List<Pin>,
  trimmer: Trimmer,
  taken: List<List<Version>>,  // for each service, the numbers that its bridges can't have
}

fn Draft.new(take fleet: Fleet, take sites: List<Pin>) -> Draft {
  var pins = List<Pin>()
  required_calls = fleet.required_calls()
  for site in sites {
    place = site.shifted(pins.count(pin => pin.service == site.service))
    version = asked_gaps.first_number(fleet, required_calls, place)
    pins.push(insert_draft(edit fleet, place, version))
  }

  trimmer = Trimmer(fleet, pins)
  taken = fleet.services.map(_ => List<Version>())
  var draft = Draft { fleet, sites, trimmer, taken }
  draft.renumber()
  draft.trimmer.trim(draft.fleet)
  draft.settle()
  draft
}

// The best numbers depend on the order, and the best order on the numbers. This ends because the
// order only changes to ask for less, and no change of a free number adds to the widenings.
fn Draft.settle(edit self) {
  while @renumber() { @trimmer.trim(@fleet) }
}

// Gives each bridge the number that suits the order best, and returns whether any has changed.
fn Draft.renumber(edit self) -> ignorable Bool {
  var has_changed = false
  for bridge in @trimmer.bridges {
    version = @best_version(bridge)
    if version.rank != @fleet.release(bridge).version.rank { has_changed = true }
    @fleet.release(bridge).version = version
  }

  has_changed
}

fn Draft.best_version(self, bridge: Pin) -> Version {
  ranges = live_with(@fleet, @trimmer.order, bridge)
    .filter(pin => not @trimmer.bridges.has(pin))
    .filter_map(pin => @fleet.release(pin).call_to(bridge.service)?.range)
  (low, high) = (@fleet.release(bridge.shifted(-1)), @fleet.release(bridge.shifted(1)))
  taken = @taken[bridge.service]

  // Leaving the taken numbers out from the start could change which of the others wins a tie.
  usual = versions.best_between(low.version, high.version, ranges)
  if usual.is_among(taken) {
    versions.best_between(low.version, high.version, ranges, taken)
  } else {
    usual
  }
}

// What required releases ask of the bridges of this service that they run beside.
fn Draft.requests(self, service: Int) -> List<Request> {
  var requests = List<Request>()
  for bridge in @trimmer.bridges.filter(pin => pin.service == service) {
    for caller in live_with(@fleet, @trimmer.order, bridge).filter(pin => @fleet.is_required(pin)) {
      call = @fleet.release(caller).call_to(service) else continue
      is_served = call.range.admits(@fleet.release(bridge).version)
      requests.push(Request { range: call.range, is_served })
    }
  }

  requests
}

fn Draft.proposal(self) -> Proposal {
  (pins, order) = (@trimmer.bridges, @trimmer.order)
  var fleet = copy @fleet, bridges = List<Bridge>()
  for pin in pins { set_calls(edit fleet, pin, live_with(fleet, order, pin)) }
  for at, pin in pins {
    bridges.push(admit(edit fleet, @sites[at], pin, live_with(fleet, order, pin)))
  }

  Proposal { fleet, bridges, order }
}

// A bridge starts out with the calls of the release before it, and no mark.
fn insert_draft(edit fleet: Fleet, site: Pin, take version: Version) -> Pin {
  draft = Release { version, calls: fleet.release(site).calls }
  fleet.services[site.service].releases.insert(site.release + 1, draft)
  site.shifted(1)
}

fn set_calls(edit fleet: Fleet, bridge: Pin, live: [Pin]) {
  fleet.release(bridge).calls = fleet.callees_around(bridge).map(service => {
    needed = live.filter(pin => pin.service == service).map(pin => fleet.release(pin).version)
    Call { service, range: versions.range_of(needed) }
  })
}

// Makes the ranges of the bridge's callers admit it.
fn admit(edit fleet: Fleet, site: Pin, pin: Pin, live: [Pin]) -> Bridge {
  version = fleet.release(pin).version
  others = live.filter(other => other != pin).sorted_by(other => other.service)
  callees = others.filter(other => fleet.release(pin).call_to(other.service) is not none)
  var bridge = Bridge { site, pin, callees, callers: [], widened: [] }
  for caller in others {
    edit call = fleet.release(caller).call_to(pin.service) else continue
    bridge.callers.push(caller)
    if not call.range.admits(version) {
      call.range.widen(version)
      bridge.widened.push(Widening { caller, call })
    }
  }

  bridge
}
