// Version numbers, and the ranges of them that a release supports.

// Numbers joined by dots. Trailing zeros don't count, so 2, 2.0 and 2.0.0 are the same version.
pub type Version {
  pub readonly text: Text,       // as the user wrote it
  pub readonly rank: List<Int>,  // the numbers without trailing zeros, which is what's compared
}
  claim every number in @rank { number >= 0 }
  claim @rank.last() != 0

// The claims read a version as its numbers, followed by zeros forever.
spec fn number_at(numbers: [Int], at: Int) -> Int { numbers.get(at) else 0 }

spec fn agree_before(a: [Int], b: [Int], end: Int) -> Bool {
  every at in 0..end { number_at(a, at) == number_at(b, at) }
}

spec fn is_same(a: [Int], b: [Int]) -> Bool { agree_before(a, b, max(a.size, b.size)) }

// The first number that differs decides.
spec fn is_older(a: [Int], b: [Int]) -> Bool {
  any at in 0..max(a.size, b.size) {
    agree_before(a, b, at) and number_at(a, at) < number_at(b, at)
  }
}

pub proof fn ranks_compare_by_number(a: Version, b: Version) {
  claim (a.rank == b.rank) == is_same(a.rank, b.rank)
  claim (a.rank < b.rank) == is_older(a.rank, b.rank)
}

// The text is these numbers in decimal, joined by dots. Either may have more zeros at its end.
pub spec fn spells(text: [u8], numbers: [Int]) -> Bool { is_same(numbers, numbers_in(text)) }

pub proof fn spells_only(text: [u8], version: Version) {
  require spells(text, version.rank)
  claim every other: Version { spells(text, other.rank) == (other.rank == version.rank) }
}

spec fn numbers_in(text: [u8]) -> [Int] { text.parts('.').map(part => value_of_digits(part, 10)) }

spec fn is_numbers(text: [u8]) -> Bool {
  every part in text.parts('.') {
    part.size > 0 and (every c in part { '0' <= c <= '9' }) and value_of_digits(part, 10) < 1 << 63
  }
}

fn parse_numbers(text: Str) -> List<Int>? {
  claim (result is not none) == is_numbers(text)
  claim if result is some(found) { found == numbers_in(text) }

  var numbers = List<Int>()
  for part in text.split('.') { numbers.push(try Int.of(try part.to_u64())) }
  numbers
}

fn version_of(text: Str, take numbers: List<Int>) -> Version {
  require every number in numbers { number >= 0 }
  claim is_same(result.rank, old numbers)

  while numbers.last() is some(0) { _ = numbers.pop() }
  Version { text, rank: numbers }
}

pub fn parse_version(text: Str) -> Version? {
  claim (result is not none) == is_numbers(text)
  claim if result is some(version) { version.text == text and spells(text, version.rank) }

  version_of(text, try parse_numbers(text))
}

pub fn Version.is_among(self, others: [Version]) -> Bool {
  others.any(other => other.rank == @rank)
}

// A sign comes before any that it begins with, so that the first match is the right one.
table Comparison | sign: Str {
  at_least       | ">="
  at_most        | "<="
  above          | ">"
  below          | "<"
  exactly        | "="
}

type Condition =
  | compared(Comparison, Version)
  | begins_with(List<Int>)  // 1.4.x, or with no numbers, *

// The table of ranges in README.md.
spec fn meets(version: [Int], condition: Condition) -> Bool {
  match condition {
    :compared(:at_least, bound) => is_older(bound.rank, version) or is_same(version, bound.rank)
    :compared(:at_most, bound) => is_older(version, bound.rank) or is_same(version, bound.rank)
    :compared(:above, bound) => is_older(bound.rank, version)
    :compared(:below, bound) => is_older(version, bound.rank)
    :compared(:exactly, bound) => is_same(version, bound.rank)
    :begins_with(numbers) => agree_before(version, numbers, numbers.size)
  }
}

fn Condition.admits(self, version: Version) -> Bool {
  claim result == meets(version.rank, self)

  proof if self is :compared(_, bound) {
    ranks_compare_by_number(version, bound)
    ranks_compare_by_number(bound, version)
  }

  match self {
    :compared(:at_least, bound) => version.rank >= bound.rank
    :compared(:at_most, bound) => version.rank <= bound.rank
    :compared(:above, bound) => version.rank > bound.rank
    :compared(:below, bound) => version.rank < bound.rank
    :compared(:exactly, bound) => version.rank == bound.rank
    :begins_with(numbers) => every at, number in numbers { (version.rank.get(at) else 0) == number }
  }
}

// Whether one word of a range, as the user wrote it, admits the version.
spec fn word_admits(word: [u8], version: [Int]) -> Bool {
  opaque
  if word == "*" { return true }
  if word.ends_with(".x") {
    series = numbers_in(word[..word.size - 2])
    return agree_before(version, series, series.size)
  }

  if word.starts_with(">=") {
    return is_older(numbers_in(word[2..]), version) or spells(word[2..], version)
  }

  if word.starts_with("<=") {
    return is_older(version, numbers_in(word[2..])) or spells(word[2..], version)
  }

  if word.starts_with(">") { return is_older(numbers_in(word[1..]), version) }
  if word.starts_with("<") { return is_older(version, numbers_in(word[1..])) }
  spells(if word.starts_with("=") { word[1..] } else { word }, version)
}

spec fn means(word: [u8], condition: Condition) -> Bool {
  every version: Version {
    meets(version.rank, condition) == word_admits(word, version.rank)
  }
}

spec fn all_mean(alternative: [u8], conditions: [Condition]) -> Bool {
  words = alternative.word_list()
  conditions.size == words.size and every at, word in words { means(word, conditions[at]) }
}

fn parse_condition(word: Str) -> Condition? {
  claim if result is some(condition) { means(word, condition) }

  if word == "*" { return :begins_with([]) }
  if word.strip_suffix(".x") is some(series) { return :begins_with(try parse_numbers(series)) }
  for comparison in Comparison.all {
    if word.strip_prefix(comparison.sign) is some(bound) {
      return :compared(comparison, try parse_version(bound))
    }
  }

  :compared(:exactly, try parse_version(word))
}

// A version is in a range if it meets all the conditions of one alternative.
pub type VersionRange { pub readonly text: Text, alternatives: List<List<Condition>> }

pub fn VersionRange.admits(self, version: Version) -> Bool {
  claim result == any conditions in @alternatives {
    every condition in conditions { meets(version.rank, condition) }
  }

  @alternatives.any(conditions => conditions.all(condition => condition.admits(version)))
}

// Reads a range such as ">=1.2 <3 || 4.x".
pub fn parse_range(text: Str) -> VersionRange? {
  claim if result is some(range) {
    every version: Version {
      range.admits(version) == any alternative in text.text_parts("||") {
        every word in alternative.word_list() { word_admits(word, version.rank) }
      }
    }
  }

  var alternatives = List<List<Condition>>()
  for done, alternative in text.split_text("||") {
    invariant alternatives.size == done
    invariant every at in 0..done { all_mean(text.text_parts("||")[at], alternatives[at]) }

    words = alternative.words().list()
    var conditions = List<Condition>()
    for count, word in words {
      invariant conditions.size == count
      invariant every at in 0..count { means(words[at], conditions[at]) }

      conditions.push(try parse_condition(word))
    }

    if conditions.is_empty() { return none }

    // Whoever writes "1.0 2.0" means either of them, and would get a range that admits neither.
    if conditions.size > 1 and not conditions.all(is_bound) { return none }
    alternatives.push(conditions)
  }

  VersionRange { text: text.words().list().join(" "), alternatives }
}

fn is_bound(condition: Condition) -> Bool {
  condition is :compared(comparison, _) and comparison != :exactly
}

// The range that admits just these versions.
pub fn range_of(listed: [Version]) -> VersionRange {
  require not listed.is_empty()
  claim every other: Version {
    result.admits(other) == any version in listed { other.rank == version.rank }
  }

  VersionRange {
    text: listed.map(version => version.text).join(" || "),
    alternatives: listed.map(version => [Condition.compared(:exactly, version)]),
  }
}

pub fn VersionRange.widen(edit self, version: Version) {
  claim every other: Version {
    @admits(other) == ((old self).admits(other) or other.rank == version.rank)
  }

  @text.add(" || {version.text}")
  @alternatives.push([:compared(:exactly, version)])
}

// The next patch after `low`, or if that isn't below `high`, a version with more numbers.
pub fn just_after(low: Version, high: Version) -> Version {
  require low.rank < high.rank
  claim low.rank < result.rank < high.rank

  var base = copy low.rank
  base.grow_to(3, 0)
  loop {
    if base[base.size - 1].checked_add(1) is some(bumped) {
      numbers = base[..base.size - 1] + [bumped]
      if numbers < high.rank {
        return version_of(numbers.map(n => "{n}").join("."), numbers)
      }
    }

    base.push(0)
  }
}

fn free_after(low: Version, high: Version, taken: [Version]) -> Version {
  require low.rank < high.rank
  claim low.rank < result.rank < high.rank and not result.is_among(taken)

  var version = just_after(low, high)
  while version.is_among(taken) { version = just_after(version, high) }
  version
}

// A version strictly between two others that isn't taken, which as many of these ranges as possible
// admit.
pub fn best_between(
  low: Version,
  high: Version,
  ranges: [VersionRange],
  taken: [Version] = [],
) -> Version {
  require low.rank < high.rank
  claim low.rank < result.rank < high.rank
  claim not result.is_among(taken)

  // A range can only begin or cease to admit versions at one of its bounds, or just after it.
  var points: List<Version> = [low, high]
  for range in ranges {
    invariant every point in points { low.rank <= point.rank <= high.rank }

    for conditions in range.alternatives {
      points.append(
        conditions.flat_map(bounds_of).filter(bound => low.rank < bound.rank < high.rank)
      )
    }
  }

  points.sort_by(point => point.rank[..])
  points.dedup_by(point => point.rank[..])
  prove every point in points { low.rank <= point.rank <= high.rank }

  // The first candidate wins a tie.
  var candidates: List<Version> = [free_after(low, high, taken)]
  for at in 0..points.size - 1 {
    invariant every candidate in candidates { low.rank < candidate.rank < high.rank }
    invariant every candidate in candidates { not candidate.is_among(taken) }
    invariant at == 0 or low.rank < points[at].rank

    if at > 0 and not points[at].is_among(taken) { candidates.push(points[at]) }
    candidates.push(free_after(points[at], points[at + 1], taken))
  }

  candidates.max_by(candidate => ranges.count(range => range.admits(candidate)))
    else panic("there's a version between any two")
}

// The bounds of 1.4.x are 1.4.0 and 1.5.0.
fn bounds_of(condition: Condition) -> List<Version> {
  match condition {
    :compared(_, bound) => [bound]
    :begins_with(series) => {
      last = series.last() else return []
      next = last.checked_add(1) else return [start_of(series)]
      [start_of(series), start_of(series[..series.size - 1] + [next])]
    }
  }
}

fn start_of(series: [Int]) -> Version {
  version_of((series + [0]).map(n => "{n}").join("."), series)
}
