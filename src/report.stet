// Puts a verdict into words.
import unicode
import ./bridges { Bridge, Proposal, Widening }
import ./deadlocks { Deadlock, Wait }
import ./fleets { BadCall, Call, Fleet, Pin, Upgrade }
import ./obstacles { Obstacle }
import ./planner { Verdict }

pub fn describe(fleet: Fleet, verdict: Verdict) -> Text {
  match verdict {
    :safe([]) => "Nothing to upgrade: every service is at its target.\n"
    :safe(order) => "Safe order, {order.size.with_noun("upgrade")}:\n" + order_table(fleet, order)
    :unsupported(now, at_target) =>
      "No safe order: it would begin or end in an unsupported state.\n"
        + bad_call_list(fleet, "current", now)
        + bad_call_list(fleet, "target", at_target)
    :unrunnable(found) =>
      "No safe order: a required release can never run.\n" + obstacle_list(fleet, found)
    :stuck(found, proposal) => "No safe order exists among the listed releases.\n"
      + found.map(deadlock => stuck_group(fleet, deadlock)).join("")
      + remedy(proposal)
  }
}

fn name(fleet: Fleet, service: Int) -> Str { fleet.services[service].name }
fn version(fleet: Fleet, pin: Pin) -> Str { fleet.release(pin).version.text }
fn label(fleet: Fleet, pin: Pin) -> Text { "{name(fleet, pin.service)} {version(fleet, pin)}" }
fn labels(fleet: Fleet, pins: [Pin]) -> Text { pins.map(pin => label(fleet, pin)).join(", ") }

fn order_table(fleet: Fleet, order: [Upgrade], bridges: [Pin] = []) -> Text {
  var rows = List<List<Text>>()
  for at, upgrade in order {
    var row: List<Text> = [
      "  {at + 1}.",
      name(fleet, upgrade.service),
      "{version(fleet, upgrade.before())} -> {version(fleet, upgrade.after())}",
    ]
    if bridges.has(upgrade.after()) {
      row.push("(bridge)")
    } else if fleet.is_required(upgrade.after()) {
      row.push("(required stop)")
    } else if upgrade.to < fleet.target(upgrade.service) {
      row.push("(intermediate stop)")
    }

    rows.push(row)
  }

  unicode.format_table(rows, [:right])
}

fn bad_call_list(fleet: Fleet, which: Str, calls: [BadCall]) -> Text {
  if calls.is_empty() { return "" }
  "\nAt the {which} versions:\n" + calls.map(call => "  {bad_call(fleet, call)}\n").join("")
}

fn obstacle_list(fleet: Fleet, found: [Obstacle]) -> Text {
  var text = ""
  for block in found.chunks_by(obstacle => obstacle.required) {
    text.add("\nWhile {label(fleet, block[0].required)} is live:\n")
    for obstacle in block { text.add("  {bad_call(fleet, obstacle.call)}\n") }
  }

  text
}

fn bad_call(fleet: Fleet, bad: BadCall) -> Text {
  call = fleet.release(bad.caller).call_to(bad.callee.service)
    else panic("a bad call is one that the release makes")
  needed = "{name(fleet, call.service)} {call.range.text}"
  "{label(fleet, bad.caller)} needs {needed}, not {version(fleet, bad.callee)}"
}

fn holdup(fleet: Fleet, deadlock: Deadlock) -> Text {
  if deadlock.cycle.is_empty() {
    Wait { blocked, blocker } = deadlock.wait_for_finished(fleet)
    (waiting, finished) = (name(fleet, blocked.service), name(fleet, blocker.service))
    return "Blocked: {waiting} waits for {finished}, which is at its target"
  }

  names = deadlock.cycle.map(pin => name(fleet, pin.service))
  meaning = if names.size == 1 { "it waits for its own copies" } else { "each waits for the next" }
  "Cycle: {names.join(" -> ")} -> {names[0]} ({meaning})"
}

fn stuck_group(fleet: Fleet, deadlock: Deadlock) -> Text {
  var text = "\n{holdup(fleet, deadlock)}\n"
  text.add("  Upgrades come to a stop at {labels(fleet, deadlock.state)}:\n")
  for wait in deadlock.waits {
    upgrade = "{name(fleet, wait.blocked.service)} can't go to {version(fleet, wait.blocked)}"
    text.add("    {upgrade}, because {bad_call(fleet, wait.cause(fleet))}\n")
  }

  text
}

fn remedy(proposal: Proposal) -> Text {
  Proposal { fleet, bridges: needed, order } = proposal
  those = if needed.size == 1 { "that bridge exists" } else { "those bridges exist" }
  needed.map(bridge => bridge_advice(fleet, bridge)).join("")
    + "\nOnce {those}, this order is safe:\n"
    + order_table(fleet, order, needed.map(bridge => bridge.pin))
}

fn bridge_advice(fleet: Fleet, bridge: Bridge) -> Text {
  pin = bridge.pin
  gap = "between {version(fleet, pin.shifted(-1))} and {version(fleet, pin.shifted(1))}"
  var text = "\nBridge release needed: {label(fleet, pin)} ({gap})\n"
  if not bridge.callees.is_empty() {
    text.add("  It has to be able to call {labels(fleet, bridge.callees)}.\n")
  }

  if not bridge.callers.is_empty() {
    text.add("  It has to serve {labels(fleet, bridge.callers)}.\n")
  }

  text.add("  List it in the file as:\n    release {version(fleet, pin)}\n")
  for call in fleet.release(pin).calls { text.add(call_line(fleet, call)) }
  for callee in fleet.services[pin.service].callees_in_file() {
    if fleet.release(pin).call_to(callee) is none {
      text.add("      calls {name(fleet, callee)} none\n")
    }
  }

  for widening in bridge.widened {
    Widening { caller, call } = widening
    text.add("  Widen the range of {label(fleet, caller)} to admit it:\n{call_line(fleet, call)}")
  }

  text
}

fn call_line(fleet: Fleet, call: Call) -> Text {
  "      calls {name(fleet, call.service)} {call.range.text}\n"
}
