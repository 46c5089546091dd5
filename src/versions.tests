import random
import ./drawn_files { random_range, sample_versions }
import ./listings { numbers }

fn version(text: Str) -> Version { parse_version(text) else panic("not a version") }
fn range(text: Str) -> VersionRange { parse_range(text) else panic("not a range") }

// The versions in a fixed sample that the range admits.
fn admitted(text: Str) -> Text {
  "0.9 1 1.0.1 1.9 1.10 2.0 2.1 10".words()
    .filter(word => range(text).admits(version(word)))
    .join(" ")
}

test "each kind of range admits what it says" {
  expect admitted("1.0") == "1"
  expect admitted("=2") == "2.0"
  expect admitted("1.x") == "1 1.0.1 1.9 1.10"
  expect admitted("1.0.x") == "1 1.0.1"
  expect admitted(">=1.10") == "1.10 2.0 2.1 10"
  expect admitted(">2") == "2.1 10"
  expect admitted("<=1") == "0.9 1"
  expect admitted("<1") == "0.9"
  expect admitted(">=1.9 <2.1") == "1.9 1.10 2.0"
  expect admitted("0.x || >1.9 <2||10") == "0.9 1.10 10"
  expect admitted("*") == "0.9 1 1.0.1 1.9 1.10 2.0 2.1 10"
}

test "a malformed version is refused" {
  expect parse_version(each("", "1.", ".1", "v1", "-1", "+1", "1.0-rc1", "9223372036854775808"))
    is none
}

test "a malformed range is refused" {
  expect parse_range(each("", "1 ||", ">=", ">= 1", ">1.x", "x", "^1", "1 | 2", "1 2", "1.x 2.x"))
    is none
}

type Digit = Int where 0 <= it <= 11

test "versions compare number by number" (a: (Digit, Digit, Digit), b: (Digit, Digit)) {
  long = version("{a.0}.{a.1}.{a.2}")
  expect range("<{b.0}.{b.1}").admits(long) == (a < (b.0, b.1, 0))
  expect range("{b.0}.{b.1}").admits(long) == (a == (b.0, b.1, 0))
}

test "a widened range admits one more version, and reads back the same" {
  var widened = range_of([version("1"), version("1.9")])
  widened.widen(version("10"))
  expect admitted(widened.text) == "1 1.9 10" and widened == range(widened.text)
}

fn between(low: Str, high: Str, ranges: [Str] = [], taken: [Str] = []) -> Text {
  best_between(version(low), version(high), ranges.map(range), taken.map(version)).text
}

test "a new version is the next patch, unless more ranges admit another" {
  expect between("1.4.2", "2") == "1.4.3"
  expect between("1", "2", ["1.x", "2.x", "*"]) == "1.0.1"
  expect between("1", "2", ["<=1.0.1"]) == "1.0.1"
  expect between("1.4.2", "2", ["1.4.2.x"]) == "1.4.2.1"
  expect between("1", "2", ["1.9223372036854775807.x"]) == "1.9223372036854775807.0"
  expect between("1.4.2", "1.4.3") == "1.4.2.1"
  expect between("1", "1.0.0.1") == "1.0.0.0.1"
  expect between("1.0.9223372036854775807", "2") == "1.0.9223372036854775807.1"
  expect between("1.4", "2.3", ["2.x"]) == "2.0"
  expect between("1.4", "2", ["<2", ">=1.9"]) == "1.9"
  expect between("1.4", "2", [">1.9", "<1.9.1"]) == "1.9.0.1"
}

test "a new version is never one that's taken" {
  expect between("1", "2", taken: ["1.0.2", "1.0.1.0"]) == "1.0.3"
  expect between("1", "1.0.2", taken: ["1.0.1"]) == "1.0.1.1"
  expect between("1.4", "2.3", ["2.x"], taken: ["2"]) == "2.0.1"
  expect between("1", "2", ["<=1.0.1"], taken: ["1.0.1"]) == "1.0.0.1"
  expect between("1", "2", ["1.5 || 1.7"], taken: ["1.5"]) == "1.7"
  expect between("1", "2", ["1.5"], taken: ["1.5"]) == "1.0.1"
}

test "a drawn range is accepted, and admits what the plain reader says" {
  var rng = random.new(1)
  for _ in 0..500 {
    text = random_range(edit rng, sample_versions)
    for word in sample_versions {
      expect range(text).admits(version(word)) == listings.admits(text, word)
    }
  }
}

test "no number suits more ranges than the one that's chosen, and the next patch wins a tie" {
  rivals =
    sample_versions.flat_map(word => ["", ".1", ".5", ".0.0.0.1"].map(tail => "{word}{tail}"))
  for seed in 0..1000 {
    var rng = random.new(seed)
    gap = rng.sample(sample_versions, 2).sorted_by(word => numbers(word))
    (low, high) = (numbers(gap[0]), numbers(gap[1]))
    ranges = List.filled_by(rng.below(5), _ => random_range(edit rng, sample_versions))
    chosen = best_between(version(gap[0]), version(gap[1]), ranges.map(text => range(text)))
    expect chosen == version(chosen.text) and low < numbers(chosen.text) < high

    best = ranges.count(text => listings.admits(text, chosen.text))
    ending = if low[3] == 0 { "{low[2] + 1}" } else { "{low[2]}.{low[3] + 1}" }
    next_patch = "{low[0]}.{low[1]}.{ending}"
    for rival in [copy next_patch] + rivals {
      if not low < numbers(rival) < high { continue }
      count = ranges.count(text => listings.admits(text, rival))
      expect count <= best
      if rival == next_patch and count == best {
        expect numbers(chosen.text) == numbers(next_patch)
      }
    }
  }
}
