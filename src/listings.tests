// A slow and obvious reader of the file format in README.md, which shares no code with the program.
// It keeps versions and ranges as text.
import ./model { Move, World }

pub data Listing { services: List<Entry> = [], bad_lines: List<Int> = [] }

pub data Entry {
  line: Int,
  name: Text,
  current: Text,
  target: Text,
  releases: List<Listed> = [],
  avoided: List<Listed> = [],  // These are still in the file, but no longer among `releases`.
}

// `calls` has a range for each service's name, and `uncalled` has the names that get 'none'.
pub data Listed {
  line: Int = 0,
  version: Text,
  is_marked: Bool = false,
  calls: Map<Text, Text> = Map(),
  uncalled: List<Text> = [],
}

fn Listed.mentions(self, name: Str) -> Bool { @calls.has(name) or @uncalled.has(name) }

fn is_version(word: Str) -> Bool {
  word.split('.').all(part => part.bytes.all(c => c.is_digit()) and part.to_int() is not none)
}

// A version's numbers, padded with zeros to a length that no test reaches.
pub fn numbers(version: Str) -> [Int; 8] {
  var padded = [0; 8]
  for at, part in version.split('.').list() {
    padded[at] = part.to_int() else panic("not a number")
  }

  padded
}

// Splits ">=1.2" into ">=" and "1.2".
fn sign_and_rest(word: Str) -> (Str, Str) {
  size = word.bytes.find_where(c => not "<=>".has(c)) else word.size
  (word[..size], word[size..])
}

fn is_alternative(text: Str) -> Bool {
  words = text.words().list()
  not words.is_empty() and words.all(word => {
    (sign, rest) = sign_and_rest(word)
    match sign {
      "<" | "<=" | ">" | ">=" => is_version(rest)
      "=" => words.size == 1 and is_version(rest)
      "" => words.size == 1 and (rest == "*" or is_version(rest.trim_suffix(".x")))
      else => false
    }
  })
}

pub fn admits(range: Str, version: Str) -> Bool {
  own = numbers(version)
  range.split_text("||").any(alternative => alternative.words().all(word => {
    if word == "*" { return true }
    if word.strip_suffix(".x") is some(series) {
      return own.starts_with(numbers(series)[..series.split('.').count()])
    }

    (sign, rest) = sign_and_rest(word)
    bound = numbers(rest)
    if own == bound {
      sign == "" or sign.has('=')
    } else {
      sign.has(if own < bound { '<' } else { '>' })
    }
  }))
}

// Besides LF, these are all that Unicode says must start a new line (UAX #14: BK, CR and NL).
pub const other_line_breaks: List<Text> = ["\r", "\u{b}", "\u{c}", "\u{85}", "\u{2028}", "\u{2029}"]

// Whether an editor could show some of this line's comment as a line of its own.
fn hides_a_line(line: Str) -> Bool {
  comment = line.cut('#').1 else return false
  other_line_breaks.any(mark => {
    comment.cut_text(mark).1 is some(rest) and rest.chars.any(c => not c.is_space())
  })
}

// Unlike the program, this goes on past a bad line, to list them all.
pub fn read(file: [u8]) -> Listing {
  var listing = Listing {}, callees = Map<Int, Text>(), has_unknown_word = false
  for at, bytes in (file.strip_prefix("\u{feff}") else file).split('\n').list() {
    if bytes.utf8() is some(line) and not line.trim_end().has('\r') and not hides_a_line(line) {
      words = line.cut('#').0.words().list()
      if words is ["calls", callee, ..] { callees[at + 1] = callee }
      if words is [first, ..] and first is not "service" | "release" | "calls" {
        has_unknown_word = true
      }

      if listing.add_line(at + 1, words) { continue }
    }

    listing.bad_lines.push(at + 1)
  }

  // A line that begins with an unknown word may be a heading, so no call is known to be wrong.
  if has_unknown_word { callees.clear() }
  for line, callee in callees {
    if not listing.services.any(entry => entry.name == callee) { listing.bad_lines.push(line) }
  }

  for entry in listing.services {
    if not (entry.has(entry.current) and entry.has(entry.target)) {
      listing.bad_lines.push(entry.line)
    }
  }

  listing
}

fn Listing.add_line(edit self, line: Int, words: [Str]) -> Bool {
  match words {
    [] => true
    ["service", name, "from", current, "to", target] => @add(Entry { line, name, current, target })
    ["service", name, "at", current] => @add(Entry { line, name, current, target: current })
    ["release", version, ..] => {
      edit entry = @services.last() else return false
      mark = words[2..].join(" ")
      if not is_version(version) or entry.has(version) { return false }
      if mark is not "" | "required" { return false }
      entry.releases.push(Listed { line, version, is_marked: mark == "required" })
      true
    }
    ["calls", callee, ..] => {
      edit entry = @services.last() else return false
      edit release = entry.releases.last() else return false
      range = words[2..].join(" ")
      if release.mentions(callee) { return false }
      if range == "none" {
        release.uncalled.push(callee)
      } else if range.split_text("||").all(is_alternative) {
        release.calls[callee] = range
      }

      release.mentions(callee)
    }
    else => false
  }
}

fn Listing.add(edit self, take entry: Entry) -> Bool {
  is_valid = entry.name.bytes.all(
    c => c is 'a'..='z' | 'A'..='Z' | '0'..='9' | '-' | '_' | '.' | '/'
  )
    and @services.all(other => other.name != entry.name)
    and is_version(entry.current)
    and is_version(entry.target)
    and numbers(entry.current) <= numbers(entry.target)
  if is_valid { @services.push(entry) }
  is_valid
}

fn Entry.has(self, version: Str) -> Bool {
  @releases.any(release => numbers(release.version) == numbers(version))
}

// The releases from the current one to the target, in order.
pub fn Entry.rollout(self) -> List<Listed> {
  @releases
    .filter(release => numbers(@current) <= numbers(release.version) <= numbers(@target))
    .sorted_by(release => numbers(release.version))
}

// The marked releases that are strictly between the current one and the target, in order.
pub fn Entry.required(self) -> List<Label> {
  @rollout()
    .filter(release => release.is_marked)
    .filter(release => numbers(@current) < numbers(release.version) < numbers(@target))
    .map(release => Label { service: @name, version: release.version })
}

// The services for which some release in the entry's rollout has a range, avoided or not, in the
// file's order.
pub fn Listing.called_by(self, entry: Entry) -> List<Text> {
  rollout = Entry { ..entry, releases: entry.releases + entry.avoided }.rollout()
  @services
    .map(other => copy other.name)
    .filter(name => rollout.any(release => release.calls.has(name)))
}

// Each release that says nothing of a service that its rollout calls, as its line and that name, in
// the file's order.
pub fn Listing.omissions(self) -> List<(Int, Text)> {
  var found = List<(Int, Text)>()
  for entry in @services {
    for name in @called_by(entry) {
      for release in entry.rollout() {
        if not release.mentions(name) { found.push((release.line, name)) }
      }
    }
  }

  found.sorted_by(omission => omission.0)
}

pub fn Listing.file(self) -> Text {
  var file = ""
  for entry in @services {
    file.add("service {entry.name} from {entry.current} to {entry.target}\n")
    for release in entry.releases + entry.avoided {
      file.add("release {release.version}{if release.is_marked { " required" } else { "" }}\n")
      for name, range in release.calls { file.add("calls {name} {range}\n") }
      for name in release.uncalled { file.add("calls {name} none\n") }
    }
  }

  file
}

pub fn Listing.position(self, name: Str) -> Int {
  @services.find_where(entry => entry.name == name) else panic("no such service")
}

pub fn Listing.entry(self, name: Str) -> edit Entry { @services[@position(name)] }

pub fn Listing.world(self) -> World {
  rollouts = @services.map(entry => entry.rollout())
  services = rollouts.map(releases => releases.map(release => {
    var accepted = Map<Int, List<Int>>()
    for name, range in release.calls {
      callee = @position(name)
      accepted[callee] = []
      for at, called in rollouts[callee] {
        if admits(range, called.version) { accepted[callee].push(at) }
      }
    }

    accepted
  }))

  var marked = Set<Move>()
  for service, releases in rollouts {
    for at, release in releases {
      if release.is_marked { marked.add((service, at)) }
    }
  }

  World { services, marked }
}

// A release as a report names it.
pub data Label { service: Text, version: Text }

pub fn Listing.release(self, label: Label) -> edit Listed {
  @entry(label.service).releases.first_where(release => release.version == label.version)
    else panic("no such release")
}

pub fn Listing.avoid(edit self, label: Label) {
  release = copy @release(label)
  edit entry = @entry(label.service)
  entry.releases.retain(other => other != release)
  entry.avoided.push(release)
}

pub fn Listing.avoids(self, label: Label) -> Bool {
  @entry(label.service).avoided.any(release => numbers(release.version) == numbers(label.version))
}

pub fn Listing.current(self) -> List<Label> {
  @services.map(entry => Label { service: entry.name, version: entry.rollout()[0].version })
}

pub fn Listing.targets(self) -> List<Label> {
  @services.map(entry => Label {
    service: entry.name,
    version: entry.rollout().reversed()[0].version,
  })
}

// The unsupported calls among these releases, in a report's words.
pub fn Listing.complaints(self, live: [Label]) -> List<Text> {
  var found = List<Text>()
  for caller in live {
    for name, range in @release(caller).calls {
      for callee in live {
        if callee.service != name or admits(range, callee.version) { continue }
        found.push("{caller.service} {caller.version} needs {name} {range}, not {callee.version}")
      }
    }
  }

  found
}
