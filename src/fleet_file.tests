const sample = """
  # The storefront
  service web from 1.0 to 1.10
    release 1.10  # Releases can come in any order.
      calls db >=14   <16
    release 0.9
    release 1
      calls db 14.x
      calls web *
    release 1.9
    release 2.0

  service db at 14.2
    release 14.2
  """

test "a service keeps the releases from its current one to its target, in order" {
  fleet = parse(each(sample, "\u{feff}" + sample.replace("\n", "\r\n")))
  [web, db] = fleet.services else panic("expected two services")
  expect web.name == "web" and db.name == "db" and db.releases.size == 1
  expect web.releases.map(release => release.version.text).join(" ") == "1 1.9 1.10"
  expect web.releases[0].calls.map(call => call.service) == [1, 0]
  expect web.releases[1].calls.is_empty()
  expect web.releases[2].calls[0].range.text == ">=14 <16"
}

fn refusal(file: [u8]) -> Text {
  _ = parse(file) catch mistake { return "{mistake.line}: {mistake.message}" }
  "accepted"
}

test "a bad heading is refused with its line" {
  expect refusal("\nrelease 1").starts_with("2: expected 'service NAME from")
  expect refusal("service a 1 2").starts_with("1: expected 'service NAME from")
  expect refusal("service a: at 1").starts_with("1: a service's name may only")
  expect refusal("service a at one") == "1: 'one' isn't a version such as 2 or 1.4.0"
  expect refusal("service a from 2 to 1").starts_with("1: the target is older")
  expect refusal("service a from 1 to 2\nrelease 1") == "1: this service has no 'release 2'"
  expect refusal("service a from 1 to 2\nrelease 2") == "1: this service has no 'release 1'"
  expect refusal("service a at 1\nrelease 1\nservice a at 1") == "3: service a is listed twice"
}

test "a bad release or call is refused with its line" {
  start = "service a at 1\nrelease 1\n"
  expect refusal(start + "release 1.0") == "3: release 1.0 is listed twice"
  expect refusal(start + "release 2 calls a 1").starts_with("3: expected 'release VERSION'")
  expect refusal(start + "call a 1").starts_with("3: expected 'release VERSION'")
  expect refusal(start + "calls a") == "3: expected 'calls SERVICE RANGE'"
  expect refusal(start + "release 2\ncalls b 1") == "4: there's no service named 'b'"
  expect refusal(start + "calls a 1 2").starts_with("3: '1 2' isn't a range")
  expect refusal(start + "calls a 1\ncalls a 2") == "4: this release already has a range for a"
  expect refusal("service a at 1\ncalls a 1") == "2: 'calls' has to follow a 'release'"
  expect refusal(start + "# note\rcalls a 2") == "3: lines have to end with LF or CR LF"
  expect refusal(['\n', 0xff]) == "2: this line isn't UTF-8"
}

test "a damaged file is read, or refused with one of its lines" (position: u16, byte: u8?) {
  var file = copy sample.bytes
  at = Int(position) % file.size
  if byte is some(new) { file[at] = new } else { file.truncate(at) }
  _ = parse(file) catch mistake { expect 1 <= mistake.line <= file.split('\n').count() }
}
