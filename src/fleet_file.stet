// Reads the file that describes a rollout. README.md gives its format.
import unicode
import ./fleets { Call, Fleet, Release, Service }
import ./versions { Version, VersionRange }

pub data Mistake { line: Int, message: Text }

// A line that has something on it besides a comment.
type Line { number: Int, words: List<Text> }

fn Line.mistake(self, take message: Text) -> Mistake { Mistake { line: @number, message } }

fn Line.not_understood(self) -> Mistake {
  @mistake("expected 'release VERSION', 'calls SERVICE RANGE' or a 'service'")
}

fn Line.version(self, word: Str) -> Version {
  versions.parse_version(word) else fail @mistake("'{word}' isn't a version such as 2 or 1.4.0")
}

// An editor may show any of these as a line break, and what follows wouldn't look like a comment.
fn hides_a_line(comment: Str) -> Bool {
  unicode.trim(comment).chars
    .any(c => c is '\r' | '\u{b}' | '\u{c}' | '\u{85}' | '\u{2028}' | '\u{2029}')
}

fn split_lines(file: [u8]) -> List<Line> {
  var lines = List<Line>(), number = 0
  for bytes in (file.strip_prefix("\u{feff}") else file).split('\n') {
    number += 1
    text = bytes.utf8() else fail Mistake { line: number, message: "this line isn't UTF-8" }

    comment_start = text.bytes.find_or_end('#')
    if text.trim_end().has('\r') or hides_a_line(text[comment_start..]) {
      fail Mistake { line: number, message: "lines have to end with LF or CR LF" }
    }

    words = text[..comment_start].words().map(word => copy word)
    if not words.is_empty() { lines.push(Line { number, words }) }
  }

  lines
}

type Heading { name: Text, current: Version, target: Version }

fn read_heading(line: Line) -> Heading {
  heading = match line.words {
    ["service", name, "from", current, "to", target] => Heading {
      name,
      current: line.version(current),
      target: line.version(target),
    }
    ["service", name, "at", current] => Heading {
      name,
      current: line.version(current),
      target: line.version(current),
    }
    else => fail line.mistake(
      "expected 'service NAME from VERSION to VERSION' or 'service NAME at VERSION'"
    )
  }

  if not heading.name.bytes.all(c => c.is_letter() or c.is_digit() or "-_./".has(c)) {
    fail line.mistake("a service's name may only have ASCII letters, digits and - _ . /")
  }

  if heading.target.rank < heading.current.rank {
    fail line.mistake("the target is older than the current version, and only upgrades are planned")
  }

  heading
}

// Whether a line that doesn't begin with 'service' may be meant as a heading. Such a line is never
// valid.
fn may_be_misspelled_heading(line: Line) -> Bool {
  match line.words {
    [_, _, "at" | "from", ..] => true
    ["release" | "calls", ..] => false
    else => true
  }
}

// The position of each service that has a heading, and the first line that may be meant as another.
type Headings { positions: Map<Text, Int> = Map(), misspelled: Line? = none }

fn Headings.position(self, name: Str, call: Line) -> Int {
  if @positions.get(name) is some(position) { return position }
  if @misspelled is some(line) { fail line.not_understood() }
  fail call.mistake("there's no service named '{name}'")
}

// Returns the service that the line is about, and the range, unless it says 'none'.
fn read_call(line: Line, headings: Headings) -> (Int, VersionRange?) {
  ["calls", name, _, ..] = line.words else fail line.mistake("expected 'calls SERVICE RANGE'")
  service = headings.position(name, line)
  text = line.words[2..].join(" ")
  if text == "none" { return (service, none) }
  range = versions.parse_range(text) else fail line.mistake(
    "'{text}' isn't a range such as '1.4', '1.x', '>=1.2 <3' or '1.x || 3.x'"
  )

  (service, range)
}

// A release as the file lists it. It has a 'calls' line, with a range or 'none', for each service
// that's `mentioned`.
type Listed { line: Int, release: Release, mentioned: Set<Int> = Set() }

fn read_releases(lines: [Line], headings: Headings) -> List<Listed> {
  var releases = List<Listed>()
  for line in lines {
    match line.words {
      ["release", word] | ["release", word, "required"] => {
        version = line.version(word)
        if releases.any(listed => listed.release.version.rank == version.rank) {
          fail line.mistake("release {word} is listed twice")
        }

        release = Release { version, calls: [], is_marked: line.words.size == 3 }
        releases.push(Listed { line: line.number, release })
      }
      ["calls", ..] => {
        (service, said) = read_call(line, headings)
        edit listed = releases.last() else fail line.mistake("'calls' has to follow a 'release'")
        if not listed.mentioned.add(service) {
          earlier = if listed.release.call_to(service) is none { "'none'" } else { "a range" }
          fail line.mistake("this release already has {earlier} for {line.words[1]}")
        }

        if said is some(range) { listed.release.calls.push(Call { service, range }) }
      }
      else => fail line.not_understood()
    }
  }

  releases.sorted_by(listed => listed.release.version.rank[..])
}

// A service as the file lists it, from its current release to its target.
type Rollout { name: Text, releases: List<Listed>, outside: List<Version> }

fn Rollout.service(self) -> Service {
  Service { name: @name, releases: @releases.map(listed => listed.release), outside: @outside }
}

// Reads a heading and the lines below it. Releases outside the rollout are checked, and only their
// versions are kept.
fn read_rollout(lines: [Line], headings: Headings) -> Rollout {
  heading = read_heading(lines[0])
  releases = read_releases(lines[1..], headings)
  first = find_release(releases, heading.current, lines[0])
  last = find_release(releases, heading.target, lines[0])
  outside = (releases[..first] + releases[last + 1..]).map(listed => listed.release.version)
  Rollout { name: heading.name, releases: releases[first..last + 1], outside }
}

fn find_release(releases: [Listed], version: Version, heading: Line) -> Int {
  releases.find_where(listed => listed.release.version.rank == version.rank)
    else fail heading.mistake("this service has no 'release {version.text}'")
}

// The release says nothing of a service for which another release in its rollout has a range.
spec fn omits(rollout: Rollout, listed: Listed, callee: Int) -> Bool {
  not listed.mentioned.has(callee) and any other in rollout.releases {
    any call in other.release.calls { call.service == callee }
  }
}

type Omission { line: Int, version: Text, callee: Int }

fn Rollout.first_omission(self) -> Omission? {
  claim every listed in @releases {
    every callee: Int {
      if omits(self, listed, callee) { result is some(found) and found.line <= listed.line }
    }
  }

  claim if result is some(found) {
    any listed in @releases {
      listed.line == found.line and omits(self, listed, found.callee)
    }
  }

  callees = @service().callees()
  omissions = @releases.filter_map(listed => {
    callee = try callees.first_where(service => not listed.mentioned.has(service))
    Omission { line: listed.line, version: listed.release.version.text, callee }
  })

  omissions.min_by(omission => omission.line)
}

pub fn parse(file: [u8]) -> Fleet {
  // A call may name a service that comes later, so the names are gathered first.
  var sections = List<List<Line>>(), headings = Headings {}
  for line in split_lines(file) {
    if line.words[0] == "service" or sections.is_empty() {
      name = read_heading(line).name
      if headings.positions.has(name) { fail line.mistake("service {name} is listed twice") }
      headings.positions[name] = sections.size
      sections.push([])
    } else if headings.misspelled is none and may_be_misspelled_heading(line) {
      headings.misspelled = line
    }

    sections[sections.size - 1].push(line)
  }

  // Any other mistake may be why a call seems to be left out, so this is checked last.
  rollouts = sections.map(lines => read_rollout(lines, headings))
  for rollout in rollouts {
    Omission { line, version, callee } = rollout.first_omission() else continue
    fail Mistake {
      line,
      message: "release {version} has no 'calls' line for {rollouts[callee].name}, which another "
        + "release in the rollout calls: add one with a range or 'none'",
    }
  }

  Fleet { services: rollouts.map(rollout => rollout.service()) }
}
