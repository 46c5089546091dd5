// Puts a verdict into words.
import unicode
import ./deadlocks { Deadlock, Wait }
import ./fleets { BadCall, Fleet, Pin, Upgrade }
import ./planner { Verdict }

pub fn describe(fleet: Fleet, verdict: Verdict) -> Text {
  match verdict {
    :safe([]) => "Nothing to upgrade: every service is at its target.\n"
    :safe(order) => "Safe order, {order.size.with_noun("upgrade")}:\n" + order_table(fleet, order)
    :unsupported(now, at_target) =>
      "No safe order: it would begin or end in an unsupported state.\n"
        + bad_call_list(fleet, "current", now)
        + bad_call_list(fleet, "target", at_target)
    :stuck(found) => "No safe order exists among the listed releases.\n"
      + found.map(deadlock => cycle(fleet, deadlock)).join("")
  }
}

fn name(fleet: Fleet, service: Int) -> Str { fleet.services[service].name }
fn version(fleet: Fleet, pin: Pin) -> Str { fleet.release(pin).version.text }
fn label(fleet: Fleet, pin: Pin) -> Text { "{name(fleet, pin.service)} {version(fleet, pin)}" }

fn order_table(fleet: Fleet, order: [Upgrade]) -> Text {
  var rows = List<List<Text>>()
  for at, upgrade in order {
    var row: List<Text> = [
      "  {at + 1}.",
      name(fleet, upgrade.service),
      "{version(fleet, upgrade.before())} -> {version(fleet, upgrade.after())}",
    ]
    if upgrade.to < fleet.target(upgrade.service) { row.push("(intermediate stop)") }
    rows.push(row)
  }

  unicode.format_table(rows, [:right])
}

fn bad_call_list(fleet: Fleet, which: Str, calls: [BadCall]) -> Text {
  if calls.is_empty() { return "" }
  "\nAt the {which} versions:\n" + calls.map(call => "  {bad_call(fleet, call)}\n").join("")
}

fn bad_call(fleet: Fleet, bad: BadCall) -> Text {
  call = fleet.release(bad.caller).call_to(bad.callee.service)
    else panic("a bad call is one that the release makes")
  needed = "{name(fleet, call.service)} {call.range.text}"
  "{label(fleet, bad.caller)} needs {needed}, not {version(fleet, bad.callee)}"
}

fn cycle(fleet: Fleet, deadlock: Deadlock) -> Text {
  names = deadlock.cycle.map(pin => name(fleet, pin.service))
  meaning = if names.size == 1 { "it waits for its own copies" } else { "each waits for the next" }
  var text = "\nCycle: {names.join(" -> ")} -> {names[0]} ({meaning})\n"
  text.add(
    "  Upgrades come to a stop at {deadlock.state.map(pin => label(fleet, pin)).join(", ")}:\n"
  )
  for wait in deadlock.waits {
    upgrade = "{name(fleet, wait.blocked.service)} can't go to {version(fleet, wait.blocked)}"
    text.add("    {upgrade}, because {bad_call(fleet, wait.cause(fleet))}\n")
  }

  text
}
