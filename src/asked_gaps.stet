// A required release may need a version that its callee doesn't list. No order can skip that
// release, so the callee's bridge should have that version, or else a range has to be widened.
//
// A bridge's place is narrowed down in four steps. Each could miss such a request for a reason of
// its own, so each has a function here:
// 1. Freeing a stuck group picks a gap, by `is_asked_for`. That step only sees the calls that are
//    in the way at the group's standstill.
// 2. Pruning picks the stretches that keep a bridge. A trial's bridges work with everything, so one
//    in the wrong stretch would seem to do, without `missing_versions`.
// 3. The first order is found before the bridges are numbered to suit it. It only runs the required
//    release beside the right bridge if that already has its `first_number`.
// 4. Only an order shows which required releases meet a bridge. The bridge may have been placed for
//    some other cycle, so it then moves within its stretch, to the gap that's `most_asked_for`.
import ./fleets { BadCall, Call, Fleet, Pin }
import ./versions { Version, VersionRange }

// The range admits a version between the release at `gap` and the next, but neither of those.
fn asks_for_gap(fleet: Fleet, range: VersionRange, gap: Pin) -> Bool {
  (low, high) = (fleet.release(gap).version, fleet.release(gap.shifted(1)).version)
  not range.admits(low)
    and not range.admits(high)
    and range.admits(versions.best_between(low, high, [range]))
}

// Whether one of these calls to the gap's service is a required release's, and asks for the gap.
pub fn is_asked_for(fleet: Fleet, rejections: [BadCall], gap: Pin) -> Bool {
  rejections.any(cause => {
    call = fleet.release(cause.caller).call_to(gap.service) else panic("a cause is a call")
    fleet.is_required(cause.caller) and asks_for_gap(fleet, call.range, gap)
  })
}

// The gaps that required releases ask for, in services of which they admit no listed release.
pub fn missing_versions(fleet: Fleet) -> Set<Pin> {
  var missing = Set<Pin>()
  for call in fleet.required_calls() {
    listed = fleet.pins(call.service)
    if listed.any(pin => call.range.admits(fleet.release(pin).version)) { continue }
    missing.extend(listed[..listed.size - 1].filter(gap => asks_for_gap(fleet, call.range, gap)))
  }

  missing
}

// The number in this gap that suits the most of the required releases that ask for it.
pub fn first_number(fleet: Fleet, required_calls: [Call], gap: Pin) -> Version {
  asking = required_calls
    .filter(call => call.service == gap.service and asks_for_gap(fleet, call.range, gap))
    .map(call => call.range)
  versions.best_between(fleet.release(gap).version, fleet.release(gap.shifted(1)).version, asking)
}

// A required release's range for a service, and whether it admits a bridge that it runs beside.
pub data Request { range: VersionRange, is_served: Bool }

// The gap in the site's stretch that the most of these requests ask for. One that's served already
// can only keep the bridge where it is, and so does a tie.
pub fn most_asked_for(fleet: Fleet, requests: [Request], site: Pin) -> Pin {
  fleet.stretch(site).max_by(gap => {
    votes = requests.count(request => {
      (gap == site or not request.is_served) and asks_for_gap(fleet, request.range, gap)
    })

    (votes, gap == site)
  }) else panic("a stretch has a gap")
}
