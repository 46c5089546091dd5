import random
import server/scenarios
import ./drawn_files
import ./listings
import ./main { expect_bad_file, expect_report }

const sample = """
  # The storefront
  service web from 1.0 to 1.10
    release 1.10  # Releases can come in any order.
      calls db >=14   <16
      calls web none
    release 0.9
    release 1
      calls db 14.x
      calls web *
    release 1.9 required
      calls web none
      calls db none
    release 2.0

  service db at 14.2
    release 14.2
  """

test "a service keeps the releases from its current one to its target, in order" {
  fleet = parse(each(sample, "\u{feff}" + sample.replace("\n", "\r\n")))
  [web, db] = fleet.services else panic("expected two services")
  expect web.name == "web" and db.name == "db" and db.releases.size == 1
  expect web.releases.map(release => release.version.text).join(" ") == "1 1.9 1.10"
  expect web.releases[0].calls.map(call => call.service) == [1, 0]
  expect web.releases[1].calls.is_empty()
  expect web.releases.map(release => release.is_marked) == [false, true, false]
  expect web.releases[2].calls[0].range.text == ">=14 <16"
}

fn refusal(file: [u8]) -> Text {
  _ = parse(file) catch mistake { return "{mistake.line}: {mistake.message}" }
  "accepted"
}

test "a bad heading is refused with its line" {
  expect refusal("\nrelease 1").starts_with("2: expected 'service NAME from")
  expect refusal("service a 1 2").starts_with("1: expected 'service NAME from")
  expect refusal("service a: at 1").starts_with("1: a service's name may only")
  expect refusal("service a at one") == "1: 'one' isn't a version such as 2 or 1.4.0"
  expect refusal("service a from 2 to 1").starts_with("1: the target is older")
  expect refusal("service a from 1 to 2\nrelease 1") == "1: this service has no 'release 2'"
  expect refusal("service a from 1 to 2\nrelease 2") == "1: this service has no 'release 1'"
  expect refusal("service a at 1\nrelease 1\nservice a at 1") == "3: service a is listed twice"
}

test "a bad release or call is refused with its line" {
  start = "service a at 1\nrelease 1\n"
  expect refusal(start + "release 1.0") == "3: release 1.0 is listed twice"
  expect refusal(start + "release 2 calls a 1").starts_with("3: expected 'release VERSION'")
  expect refusal(start + "call a 1").starts_with("3: expected 'release VERSION'")
  expect refusal(start + "calls a") == "3: expected 'calls SERVICE RANGE'"
  expect refusal(start + "release 2\ncalls b 1") == "4: there's no service named 'b'"
  expect refusal(start + "calls a 1 2").starts_with("3: '1 2' isn't a range")
  expect refusal(start + "calls a 1\ncalls a 2") == "4: this release already has a range for a"
  expect refusal("service a at 1\ncalls a 1") == "2: 'calls' has to follow a 'release'"
  expect refusal(start + "# note\rcalls a 2") == "3: lines have to end with LF or CR LF"
  expect refusal(['\n', 0xff]) == "2: this line isn't UTF-8"
}

test "only 'required' may follow a release's version" {
  start = "service db from 12 to 14\n  release 12\n  release 13 "
  expect refusal(start + "required  # migrates\n  release 14") == "accepted"
  after = each("requird", "Required", "required required", "required 14", "14 required", "optional")
  expect refusal(start + "{after}\n  release 14").starts_with("3: expected 'release VERSION'")
  expect refusal(start + "\n  release 13 required") == "4: release 13 is listed twice"
  expect refusal(start + "\n  release required").starts_with("4: 'required' isn't a version")
}

test "a misspelled heading is blamed, and not an earlier call to its service" {
  word = each("servce", "Service")
  expect refusal("service api at 1\n  release 1\n    calls db 14\n{word} db at 14\n  release 14\n")
    == "4: expected 'release VERSION', 'calls SERVICE RANGE' or a 'service'"
}

test "a misspelled line only takes the blame for a service that isn't found" {
  start = "service a at 1\nrelease 1\n"
  expect refusal(start + "calls a 1 2\nservce b at 1").starts_with("3: '1 2' isn't a range")
  expect refusal(start + "calls b 1\ncalls a 1 2") == "3: there's no service named 'b'"
  expect refusal(start + "calls b 1\nservce c at 1\nservce b at 1").starts_with("4: expected")
}

test "'none' stands alone, for a listed service, as a release's one line for it" {
  start = "service a at 1\nrelease 1\n"
  expect parse(start + "calls a none  # not yet") == parse(start)
  text = each("none || 14.x", "14.x || none", "none||none", "none none", ">=1 none", "None")
  expect refusal(start + "calls a {text}").starts_with("3: '{text}' isn't a range")
  expect refusal(start + "calls b none") == "3: there's no service named 'b'"
  expect refusal(start + "calls a 1\ncalls a none") == "4: this release already has a range for a"
  expect refusal(start + "calls a none\ncalls a {each("1", "none")}")
    == "4: this release already has 'none' for a"
  expect refusal("service a at 1\ncalls a none") == "2: 'calls' has to follow a 'release'"
}

test "a range after 'none' for the same service is refused" {
  file = """
    service db at 14
      release 14
    service api at 1
      release 1
        calls db none
        calls db 14.x
    """
  expect refusal(file) == "6: this release already has 'none' for db"
}

test "a service may be named none" {
  start = "service none at 1\nrelease 1\n"
  expect parse(start + "calls none 1").services[0].releases[0].calls.size == 1
  expect parse(start + "calls none none") == parse(start)
  expect refusal(start + "calls none") == "3: expected 'calls SERVICE RANGE'"
}

test "the first release in the file that lacks a call is named, even if it's before the range" {
  file = """
    service db from 14 to 15
      release 14
      release 15
    service api from 1 to 3
      release 3
        calls db >=14
      release 2
      release 1
    """
  expect refusal(file).starts_with("7: release 2 has no 'calls' line for db,")
}

test "a call to a service's own copies can't be left out either" {
  expect refusal("service a from 1 to 2\nrelease 1\nrelease 2\ncalls a *")
    .starts_with("2: release 1 has no 'calls' line for a,")
}

test "any other mistake is reported ahead of a call that's left out" {
  file = """
    service api from 1 to 2
      release 1
        calls db 14.x
      release 2
        calls dbb 14.x
    service db at 14
      release 14
    """
  expect refusal(file) == "5: there's no service named 'dbb'"
}

// Expects the program to read all that the plain reader does, or to refuse a line that's really
// bad. If none is, it may only refuse the first release that leaves out a call. Returns whether the
// file was accepted.
fn expect_same_reading(file: [u8]) -> ignorable Bool {
  listing = listings.read(file)
  fleet = parse(file) catch mistake {
    if listing.bad_lines.is_empty() {
      (line, name) = listing.omissions().first() else panic("a good file was refused")
      expect mistake.line == line and mistake.message.contains("no 'calls' line for {name},")
    } else {
      expect listing.bad_lines.has(mistake.line)
    }

    return false
  }

  expect listing.bad_lines == [] and listing.omissions() == []
  expect fleet.services.map(service => copy service.name)
    == listing.services.map(entry => copy entry.name)
  for at, service in fleet.services {
    releases = service.releases.map(release => listings.Listed {
      version: release.version.text,
      is_marked: release.is_marked,
      calls: Map.of(
        release.calls,
        call => (copy fleet.services[call.service].name, copy call.range.text),
      ),
    })

    expect releases == listing.services[at].rollout()
      .map(listed => listings.Listed { ..listed, line: 0, uncalled: [] })
  }

  true
}

test "a drawn file is read in full" {
  marks = each(0.0, 0.5)
  for seed in 0..1000 {
    expect expect_same_reading(drawn_files.random_file(seed, marks))
  }
}

test "a drawn file that has lost some calls is read in full, or refused where it first needs one" {
  var accepted_count = 0
  for seed in 0..1000 {
    var rng = random.new(seed)
    loss = rng.float() * rng.float()
    kept = drawn_files.random_file(seed)
      .lines()
      .filter(line => not (line.trim().starts_with("calls ") and rng.chance(loss)))
    if expect_same_reading(kept.join("\n")) { accepted_count += 1 }

    // Any other mistake comes first, even on the last line.
    expect refusal("{kept.join("\n")}\nservice last at 1")
      .starts_with("{kept.size + 1}: this service")
  }

  expect 200 < accepted_count < 800
}

test "no one forgotten line loses a call unnoticed, while another release still makes it" {
  var refused_count = 0
  for seed in 0..200 {
    lines = drawn_files.random_file(seed).lines()
    meant = parse(lines.join("\n"))
    for at, line in lines {
      ["calls", name, ..] = line.words().list() else continue
      fleet = parse("{lines[..at].join("\n")}\n{lines[at + 1..].join("\n")}") catch _ {
        refused_count += 1
        continue
      }

      callee = fleet.services.find_where(service => service.name == name) else panic("it's listed")
      for caller, service in fleet.services {
        expect service == meant.services[caller]
          or service.releases.all(release => release.call_to(callee) is none)
      }
    }
  }

  expect refused_count > 1000
}

test "a damaged file is read in full, or refused with a bad line" (position: u16, byte: u8?) {
  var file = copy sample.bytes
  at = Int(position) % file.size
  if byte is some(new) { file[at] = new } else { file.truncate(at) }
  expect_same_reading(file)
}

test "no slip of one character gets a line skipped" {
  var accepted_count = 0
  for at in 0..sample.size {
    (before, after) = (sample[..at], sample[at..])
    for typed in [
      "",
      " ",
      "\t",
      "\n",
      "\r",
      "#",
      "0",
      "7",
      "x",
      ".",
      "|",
      "=",
      "*",
      "\u{0}",
      "\u{a0}",
    ] {
      if expect_same_reading("{before}{typed}{after[1..]}") { accepted_count += 1 }
      expect_same_reading("{before}{typed}{after}")
    }
  }

  expect accepted_count > 500
}

// The word with a letter dropped, doubled, changed, swapped or split off, or another in its place.
fn misspellings(word: Str) -> List<Text> {
  var found: List<Text> = ["service", "release", "calls", word.upper_ascii(), "{word}:"]
  for at in 0..word.size {
    (before, letter, after) = (word[..at], word[at..at + 1], word[at + 1..])
    for typed in ["", letter.repeat(2), letter.upper_ascii(), "é", "{letter} "] {
      found.push("{before}{typed}{after}")
    }

    if not after.is_empty() { found.push("{before}{after[..1]}{letter}{after[1..]}") }
  }

  found.filter(typo => typo.trim() != word)
}

test "if the first word of one line in a good file is misspelled, the refusal names that line" {
  set_time_limit(120s)
  marks = each(0.0, 0.5)
  for seed in 0..40 {
    lines = drawn_files.random_file(seed, marks).lines()
    for at, line in lines {
      (word, some(rest)) = line.trim().cut(' ') else continue
      for typo in misspellings(word).map(wrong => "{wrong} {rest}") + ["{word}{rest}"] {
        file = "{lines[..at].map(kept => "{kept}\n").join("")}{typo}\n{lines[at + 1..].join("\n")}"
        expect refusal(file).starts_with("{at + 1}: ")
      }
    }
  }
}

test "a stray line is read or refused, wherever it is" {
  stray = each(
    "oops",
    "calls",
    "calls db 1",
    "calls db 1 2",
    "calls db none",
    "calls cache 1",
    "release",
    "release 1.5",
    "release 3 4",
    "release 1.5 required",
    "required",
    "service",
    "service cache at 1",
  )
  lines = sample.lines()
  for at in 0..=lines.size {
    expect_same_reading("{lines[..at].join("\n")}\n{stray}\n{lines[at..].join("\n")}")
  }
}

test "a file means what an editor shows, whatever ends a line, or it's refused" {
  ending = each("", " # note") + each(listings.other_line_breaks)
  for seed in 0..20 {
    lines = drawn_files.random_file(seed).lines()
    shown = parse(lines.join("\n"))
    for at in 1..=lines.size {
      file = "{lines[..at].join("\n")}{ending}{lines[at..].join("\n")}"
      if expect_same_reading(file) { expect parse(file) == shown }
    }
  }
}

test "a comment may have any other character, and may end with any line break" {
  for code in 0..0x3100 {
    mark = "{Char.of(u32(code)) else panic("not a character")}"
    expect refusal("service a at 1 # note{mark} \nrelease 1") == "accepted"
    if mark == "\n" or listings.other_line_breaks.has(mark) { continue }
    expect refusal("service a at 1 # note{mark}more\nrelease 1") == "accepted"
  }
}

test "a release that says 'none' doesn't hold that service back" with scenarios {
  input = """
    service db from 14 to 15
      release 14
      release 15
    service api from 1 to 2
      release 1
        calls db 14.x
      release 2
        calls db none
    """
  expect_report(input, 0, """
    Safe order, 2 upgrades:
      1.  api  1 -> 2
      2.  db   14 -> 15
    """)
}

test "'none' obliges no other release, and nor does one outside the rollout" with scenarios {
  input = """
    service api from 2 to 3
      release 1
        calls ldap 1.x
      release 2
        calls db >=14
        calls ldap none
      release 3
        calls db 15.x
      release 4
    service db from 14 to 15
      release 14
      release 15
    service ldap at 1
      release 1
    """
  expect_report(input, 0, """
    Safe order, 2 upgrades:
      1.  db   14 -> 15
      2.  api  2 -> 3
    """)
}

// Release 2 still needs db 14, so upgrading api and then db would take api down.
test "a forgotten call is refused at the release that lacks it" with scenarios {
  input = """
    service api from 1 to 2
      release 1
        calls db 14.x
      release 2
    service db from 14 to 15
      release 14
      release 15
    """
  message = "line 4: release 2 has no 'calls' line for db, which another release in the rollout "
    + "calls: add one with a range or 'none'"
  expect_bad_file(input, message)
}

// Without the call, db would go first, and break web 1.
test "a call that an editor shows on the line after a comment isn't skipped" with scenarios {
  input = """
    service db from 1 to 2
      release 1
      release 2
    service web from 1 to 2
      release 1  # in production\u{2028}    calls db 1
      release 2
        calls db 1 || 2
    """
  expect_bad_file(input, "line 5: lines have to end with LF or CR LF")
}

test "a service may be at its target under another spelling, in a file with CR LF" with scenarios {
  input = "service db from 14 to 14.0.0  # done last week\r\n"
    + "  release 14.0\r\n"
    + "  release 15 required\r\n"
  expect_report(input, 0, "Nothing to upgrade: every service is at its target.")
}

test "a target below the current version is refused, comparing number by number" with scenarios {
  input = "# rolling back\nservice db from 1.10 to 1.9\n  release 1.9\n  release 1.10\n"
  expect_bad_file(
    input,
    "line 2: the target is older than the current version, and only upgrades are planned",
  )
}
