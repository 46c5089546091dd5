fn version(text: Str) -> Version { parse_version(text) else panic("not a version") }
fn range(text: Str) -> VersionRange { parse_range(text) else panic("not a range") }

// The versions in a fixed sample that the range admits.
fn admitted(text: Str) -> Text {
  "0.9 1 1.0.1 1.9 1.10 2.0 2.1 10".words()
    .filter(word => range(text).admits(version(word)))
    .join(" ")
}

test "each kind of range admits what it says" {
  expect admitted("1.0") == "1"
  expect admitted("=2") == "2.0"
  expect admitted("1.x") == "1 1.0.1 1.9 1.10"
  expect admitted("1.0.x") == "1 1.0.1"
  expect admitted(">=1.10") == "1.10 2.0 2.1 10"
  expect admitted(">2") == "2.1 10"
  expect admitted("<=1") == "0.9 1"
  expect admitted("<1") == "0.9"
  expect admitted(">=1.9 <2.1") == "1.9 1.10 2.0"
  expect admitted("0.x || >1.9 <2||10") == "0.9 1.10 10"
  expect admitted("*") == "0.9 1 1.0.1 1.9 1.10 2.0 2.1 10"
}

test "a malformed version is refused" {
  expect parse_version(each("", "1.", ".1", "v1", "-1", "+1", "1.0-rc1", "9223372036854775808"))
    is none
}

test "a malformed range is refused" {
  expect parse_range(each("", "1 ||", ">=", ">= 1", ">1.x", "x", "^1", "1 | 2", "1 2", "1.x 2.x"))
    is none
}

type Digit = Int where 0 <= it <= 11

test "versions compare number by number" (a: (Digit, Digit, Digit), b: (Digit, Digit)) {
  long = version("{a.0}.{a.1}.{a.2}")
  expect range("<{b.0}.{b.1}").admits(long) == (a < (b.0, b.1, 0))
  expect range("{b.0}.{b.1}").admits(long) == (a == (b.0, b.1, 0))
}

test "a widened range admits one more version, and reads back the same" {
  var widened = range_of([version("1"), version("1.9")])
  widened.widen(version("10"))
  expect admitted(widened.text) == "1 1.9 10" and widened == range(widened.text)
}

fn between(low: Str, high: Str, ranges: [Str] = []) -> Text {
  best_between(version(low), version(high), ranges.map(range)).text
}

test "a new version is the next patch, unless more ranges admit another" {
  expect between("1.4.2", "2") == "1.4.3"
  expect between("1", "2", ["1.x", "2.x", "*"]) == "1.0.1"
  expect between("1.4.2", "1.4.3") == "1.4.2.1"
  expect between("1", "1.0.0.1") == "1.0.0.0.1"
  expect between("1.0.9223372036854775807", "2") == "1.0.9223372036854775807.1"
  expect between("1.4", "2.3", ["2.x"]) == "2.0"
  expect between("1.4", "2", ["<2", ">=1.9"]) == "1.9"
  expect between("1.4", "2", [">1.9", "<1.9.1"]) == "1.9.0.1"
}
