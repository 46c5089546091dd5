// Reads a report as a release engineer would, and holds it against the file. It uses none of the
// program's code.
import ./drawn_files { sample_versions }
import ./listings { Label, Listed, Listing, numbers }

pub type Answer = nothing_to_do | safe | unsupported | unrunnable | stuck

// Expects the report to be true of the file, and returns the kind of answer that it had to give.
pub fn expect_true(file: Str, report: Str, avoided: [Label] = []) -> ignorable Answer {
  var listing = listings.read(file)
  expect listing.bad_lines == [] and listing.omissions() == []
  for label in avoided { listing.avoid(label) }

  complaints = complaint_list("current", listing.complaints(listing.current()))
    + complaint_list("target", listing.complaints(listing.targets()))
  if not complaints.is_empty() {
    expect report == "No safe order: it would begin or end in an unsupported state.\n{complaints}"
    return :unsupported
  }

  blocks = unrunnable_blocks(listing)
  if not blocks.is_empty() {
    expect report == "No safe order: a required release can never run.\n{blocks}"
    expect not listing.world().has_safe_order()
    return :unrunnable
  }

  if listing.current() == listing.targets() {
    expect report == "Nothing to upgrade: every service is at its target.\n"
    return :nothing_to_do
  }

  (amended, bridges) = expect_order_works(listing, report)
  expect bridges.is_empty() == listing.world().has_safe_order()
  if bridges.is_empty() { return :safe }

  groups = paragraphs(report, "Cycle: ") + paragraphs(report, "Blocked: ")
  expect not groups.is_empty()
  expect Set.of(
    groups.map(text => standstill_in(text).map(label => copy label.service).sorted())
  ).size == groups.size
  in_cycles = groups.flat_map(text => expect_stuck(listing, text))
  has_required = listing.services.any(entry => not entry.required().is_empty())
  for bridge in bridges {
    expect has_required or in_cycles.has(bridge.service)
    var without = copy amended
    without.entry(bridge.service).releases.retain(release => release.version != bridge.version)
    expect not without.world().has_safe_order()
  }

  expect_widenings_needed(listing, amended, bridges)
  for bridge in bridges { expect_calls_needed(amended, bridge) }
  :stuck
}

// Even if the bridges could call anything, no order does without a version that a range gains.
// Returns how many it tried.
pub fn expect_widenings_needed(
  unedited: Listing,
  take amended: Listing,
  bridges: [Label],
) -> ignorable Int {
  var tried_count = 0
  for bridge in bridges { amended.release(bridge).calls.clear() }
  for entry in unedited.services {
    for release in entry.releases {
      caller = Label { service: entry.name, version: release.version }
      for callee, range in release.calls {
        gained = amended.release(caller).calls[callee].trim_prefix(range).split_text(" || ").list()
        for version in gained[1..] {
          var less = copy amended
          less.release(caller).calls[callee] =
            range + gained.filter(other => other != version).join(" || ")
          expect not less.world().has_safe_order()
          tried_count += 1
        }
      }
    }
  }

  tried_count
}

// With the rest of the advice as it is, no order does without a version that the bridge calls.
// Returns how many it tried.
pub fn expect_calls_needed(amended: Listing, bridge: Label) -> ignorable Int {
  var tried_count = 0
  for callee, range in amended.release(bridge).calls {
    needed = range.split_text(" || ").list()
    for version in needed {
      var less = copy amended
      less.release(bridge).calls[callee] =
        (needed.filter(other => other != version) + ["99"]).join(" || ")
      expect not less.world().has_safe_order()
      tried_count += 1
    }
  }

  tried_count
}

fn complaint_list(which: Str, complaints: [Text]) -> Text {
  if complaints.is_empty() { return "" }
  "\nAt the {which} versions:\n  {complaints.join("\n  ")}\n"
}

// Tries each required release beside just the services that aren't being upgraded.
fn unrunnable_blocks(listing: Listing) -> Text {
  targets = listing.targets()
  fixed = listing.current().filter(label => targets.has(label))
  var blocks = ""
  for required in listing.services.flat_map(entry => entry.required()) {
    live = ((copy fixed) + [required]).sorted_by(label => listing.position(label.service))
    complaints = listing.complaints(live)
    if complaints.is_empty() { continue }
    blocks.add("\nWhile {required.service} {required.version} is live:\n")
    blocks.add("  {complaints.join("\n  ")}\n")
  }

  blocks
}

fn paragraphs(report: Str, start: Str) -> List<Text> {
  report.split_text("\n\n").filter(text => text.starts_with(start)).map(text => copy text)
}

// Follows any advice in the report, and then its order. This needs no search, so the fleet may be
// large. Returns the edited file and its bridges.
pub fn expect_order_works(listing: Listing, report: Str) -> ignorable (Listing, List<Label>) {
  lines = report.lines()
  if lines[0] != "No safe order exists among the listed releases." {
    expect lines[0] == "Safe order, {(lines.size - 1).with_noun("upgrade")}:"
    replay(listing, lines[1..], [])
    return (listing, [])
  }

  var amended = copy listing
  advice = paragraphs(report, "Bridge release needed: ")
  bridges = advice.map(text => follow(edit amended, text.lines()))
  expect not bridges.is_empty()
  for at, bridge in bridges {
    earlier = bridges[..at].last_where(other => other.service == bridge.service) else continue
    expect listing.entry(bridge.service).required().any(label => {
      numbers(earlier.version) < numbers(label.version) < numbers(bridge.version)
    })
  }

  [order] = paragraphs(report, "Once ") else panic("expected one order")
  periods = replay(amended, order.lines()[1..], bridges)
  for at, bridge in bridges {
    beside = Set.of(periods.filter(live => live.has(bridge)).flatten())
      .keys()
      .sorted_by(label => (amended.position(label.service), numbers(label.version)))
    expect_duties(amended, bridge, beside, advice[at])
    expect_best_number(listing, bridge, beside.filter(label => not bridges.has(label)))
  }

  (amended, bridges)
}

// Carries out a printed order, and expects rules 1, 2 and 8 of NOTES.md to hold. Returns what's
// live during each upgrade.
fn replay(listing: Listing, rows: [Str], bridges: [Label]) -> ignorable List<List<Label>> {
  var state = listing.current(), periods = List<List<Label>>()
  targets = listing.targets()
  for at, row in rows {
    words = row.words().list()
    [number, service, from, "->", to, ..] = words else panic("not an upgrade")
    next = Label { service, version: to }
    position = listing.position(service)
    expect number == "{at + 1}." and from == state[position].version and numbers(from) < numbers(to)
    expect not listing.avoids(next)
    required = listing.entry(service).required()
    expect not required.any(label => numbers(from) < numbers(label.version) < numbers(to))
    stop = if required.has(next) { "(required stop)" } else { "(intermediate stop)" }
    remark = if bridges.has(next) { "(bridge)" } else { stop }
    expect words[5..].join(" ") == if targets.has(next) { "" } else { remark }

    live = (copy state) + [next]
    expect listing.complaints(live) == []
    periods.push(live)
    state[position] = next
  }

  expect state == targets
  periods
}

// Makes the edits that one bridge's advice asks for. A widened range has to gain just the bridge,
// and to have needed it. The bridge's 'none' lines have to follow its ranges.
fn follow(edit listing: Listing, advice: [Str]) -> Label {
  [_, _, _, service, version, ..] = advice[0].words().list() else panic("expected a bridge")
  bridge = Label { service, version }
  var edited = copy bridge
  for line in advice[1..] {
    words = line.words().list()
    match words {
      ["It", "has", ..] | ["List", "it", ..] => {}
      ["release", number] => listing.entry(service).releases.push(Listed { version: number })
      ["Widen", "the", "range", "of", caller, number, ..] => edited = Label {
        service: caller,
        version: number,
      }
      ["calls", callee, "none"] => {
        expect edited == bridge
        listing.release(bridge).uncalled.push(callee)
      }
      ["calls", callee, ..] => {
        expect listing.release(edited).uncalled.is_empty() or edited != bridge
        range = words[2..].join(" ")
        edit calls = listing.release(edited).calls
        if edited != bridge {
          expect callee == service and range == "{calls[callee]} || {version}"
          expect not listings.admits(calls[callee], version)
        }

        calls[callee] = range
      }
      else => panic("this line of advice isn't known")
    }
  }

  bridge
}

// Reads the list of releases in the sentence that has this start, if there is one.
fn labels_after(text: Str, start: Str) -> List<Label> {
  rest = text.cut_text(start).1 else return []
  rest.cut('\n').0.trim_suffix(".").trim_suffix(":").split_text(", ").map(item => {
    [service, version] = item.words().list() else panic("expected a release")
    Label { service, version }
  })
}

// A bridge is asked to work with just what's live `beside` it, which includes its own copies.
fn expect_duties(listing: Listing, bridge: Label, beside: [Label], advice: Str) {
  rollout = listing.entry(bridge.service).rollout()
  at = rollout.find(listing.release(bridge)) else panic("the bridge is outside the rollout")
  (before, after) = (rollout[at - 1], rollout[at + 1])
  expect advice.contains("(between {before.version} and {after.version})\n")
  expect numbers(before.version) < numbers(bridge.version) < numbers(after.version)

  calls = rollout[at].calls
  expect Set.of(calls.keys()) == Set.of(before.calls.keys() + after.calls.keys())
  expect rollout[at].uncalled
    == listing.called_by(listing.entry(bridge.service)).filter(callee => not calls.has(callee))
  for callee, range in calls {
    needed = beside.filter(label => label.service == callee)
    expect range == needed.map(label => label.version).join(" || ")
  }

  others = beside.filter(label => label != bridge)
  expect labels_after(advice, "It has to be able to call ")
    == others.filter(label => calls.has(label.service))
  expect labels_after(advice, "It has to serve ")
    == others.filter(label => listing.release(label).calls.has(bridge.service))
}

// No free number in the bridge's gap is admitted by more of the `listed` releases that it meets.
fn expect_best_number(unedited: Listing, bridge: Label, listed: [Label]) {
  ranges = listed.filter_map(label => unedited.release(label).calls.get(bridge.service))
  admitting = ranges.count(range => listings.admits(range, bridge.version))
  rollout = unedited.entry(bridge.service).rollout().map(release => numbers(release.version))
  next = rollout.count(version => version < numbers(bridge.version))
  for rival in sample_versions {
    if unedited.avoids(Label { ..bridge, version: rival }) { continue }
    if rollout[next - 1] < numbers(rival) < rollout[next] {
      expect ranges.count(range => listings.admits(range, rival)) <= admitting
    }
  }
}

fn standstill_in(group: Str) -> List<Label> { labels_after(group, "Upgrades come to a stop at ") }

// Expects rule 4 of NOTES.md to hold of one printed group, and returns the services in its cycle,
// if it has one.
fn expect_stuck(listing: Listing, group: Str) -> List<Text> {
  (world, lines, state) = (listing.world(), group.lines(), standstill_in(group))
  members = state.map(label => listing.position(label.service))
  expect listing.complaints(state) == [] and not world.only(members).has_safe_order()
  for member in members {
    expect world.only(members.filter(other => other != member)).has_safe_order()
  }

  // Every member's later releases are given a true reason, up to the next that's required.
  required = listing.services.flat_map(entry => entry.required())
  later = state.flat_map(label => {
    ahead = listing.entry(label.service)
      .rollout()
      .filter(release => numbers(release.version) > numbers(label.version))
      .map(release => Label { ..label, version: release.version })
    last = ahead.find_where(release => required.has(release)) else return ahead
    copy ahead[..last + 1]
  })

  expect lines.size == 2 + later.size
  var waits = Set<(Text, Text)>(), required_waits = Set<(Text, Text)>()
  for at, blocked in later {
    (upgrade, some(reason)) = lines[2 + at].cut_text(", because ") else panic("expected a reason")
    expect upgrade.trim() == "{blocked.service} can't go to {blocked.version}"
    expect listing.complaints((copy state) + [blocked]).has(reason)
    [caller, _, "needs", callee, ..] = reason.words().list() else panic("expected a call")
    wait = (copy blocked.service, copy (if caller == blocked.service { callee } else { caller }))
    waits.add(wait)
    if required.has(blocked) { required_waits.add(wait) }
  }

  if lines[0].replace(",", "").words().list() is ["Blocked:", waiting, _, _, finished, ..] {
    expect lines[0] == "Blocked: {waiting} waits for {finished}, which is at its target"
    expect required_waits.has((waiting, finished)) and not has_cycle(waits)
    expect state.has(listing.targets()[listing.position(finished)])
    return []
  }

  cycle = lines[0].trim_prefix("Cycle: ").cut_text(" (").0.split_text(" -> ").map(name => copy name)
  expect cycle.size > 1 and cycle.first() == cycle.last()
  for at in 1..cycle.size { expect waits.has((cycle[at - 1], cycle[at])) }
  cycle
}

// Drops each wait for a service that waits for nothing, for as long as there is one.
fn has_cycle(waits: Set<(Text, Text)>) -> Bool {
  rest = waits.filter(wait => waits.any(next => next.0 == wait.1))
  if rest.size == waits.size { not rest.is_empty() } else { has_cycle(rest) }
}
