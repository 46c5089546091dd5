// Reads a report as a release engineer would, and holds it against the file. It uses none of the
// program's code.
import ./listings { Label, Listing, numbers }

pub type Answer = nothing_to_do | safe | unsupported | stuck

// Expects the report to be true of the file, and returns the kind of answer that it had to give.
pub fn expect_true(file: Str, report: Str) -> ignorable Answer {
  listing = listings.read(file)
  expect listing.bad_lines == []

  complaints = complaint_list("current", listing.complaints(listing.current()))
    + complaint_list("target", listing.complaints(listing.targets()))
  if not complaints.is_empty() {
    expect report == "No safe order: it would begin or end in an unsupported state.\n{complaints}"
    return :unsupported
  }

  if listing.current() == listing.targets() {
    expect report == "Nothing to upgrade: every service is at its target.\n"
    return :nothing_to_do
  }

  lines = report.lines()
  if listing.world().has_safe_order() {
    expect lines[0] == "Safe order, {(lines.size - 1).with_noun("upgrade")}:"
    replay(listing, lines[1..])
    return :safe
  }

  expect lines[0] == "No safe order exists among the listed releases."
  :stuck
}

fn complaint_list(which: Str, complaints: [Text]) -> Text {
  if complaints.is_empty() { return "" }
  "\nAt the {which} versions:\n  {complaints.join("\n  ")}\n"
}

// Carries out a printed order, and expects rules 1 and 2 of NOTES.md to hold.
fn replay(listing: Listing, rows: [Str]) {
  var state = listing.current()
  targets = listing.targets()
  for at, row in rows {
    words = row.words().list()
    [number, service, from, "->", to, ..] = words else panic("not an upgrade")
    next = Label { service, version: to }
    position = listing.position(service)
    expect number == "{at + 1}." and from == state[position].version and numbers(from) < numbers(to)
    expect words[5..].join(" ") == if targets.has(next) { "" } else { "(intermediate stop)" }
    expect listing.complaints((copy state) + [next]) == []
    state[position] = next
  }

  expect state == targets
}
