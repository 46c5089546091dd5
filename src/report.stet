// Puts a verdict into words.
import unicode
import ./fleets { Fleet, Pin, Upgrade }
import ./planner { BadCall, Verdict }

pub fn describe(fleet: Fleet, verdict: Verdict) -> Text {
  match verdict {
    :safe([]) => "Nothing to upgrade: every service is at its target.\n"
    :safe(order) => "Safe order, {order.size.with_noun("upgrade")}:\n" + order_table(fleet, order)
    :unsupported(now, at_target) =>
      "No safe order: it would begin or end in an unsupported state.\n"
        + bad_call_list(fleet, "current", now)
        + bad_call_list(fleet, "target", at_target)
    :stuck => "No safe order exists among the listed releases.\n"
  }
}

fn name(fleet: Fleet, service: Int) -> Str { fleet.services[service].name }
fn version(fleet: Fleet, pin: Pin) -> Str { fleet.release(pin).version.text }
fn label(fleet: Fleet, pin: Pin) -> Text { "{name(fleet, pin.service)} {version(fleet, pin)}" }

fn order_table(fleet: Fleet, order: [Upgrade]) -> Text {
  var rows = List<List<Text>>()
  for at, upgrade in order {
    var row: List<Text> = [
      "  {at + 1}.",
      name(fleet, upgrade.service),
      "{version(fleet, upgrade.before())} -> {version(fleet, upgrade.after())}",
    ]
    if upgrade.to < fleet.target(upgrade.service) { row.push("(intermediate stop)") }
    rows.push(row)
  }

  unicode.format_table(rows, [:right])
}

fn bad_call_list(fleet: Fleet, which: Str, calls: [BadCall]) -> Text {
  if calls.is_empty() { return "" }
  "\nAt the {which} versions:\n" + calls.map(call => "  {bad_call(fleet, call)}\n").join("")
}

fn bad_call(fleet: Fleet, bad: BadCall) -> Text {
  call = fleet.release(bad.caller).calls.first_where(listed => listed.service == bad.callee.service)
    else panic("a bad call is one that the release makes")
  needed = "{name(fleet, call.service)} {call.range.text}"
  "{label(fleet, bad.caller)} needs {needed}, not {version(fleet, bad.callee)}"
}
