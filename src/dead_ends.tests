import ./fleet_file

// Release 3 of web needs the new api, which releases 1 and 2 accept if `range` says so.
fn fleet_with(range: Str) -> Fleet {
  fleet_file.parse("""
    service web from 1 to 3
      release 1
        calls api 1
      release 2
        calls api {range}
      release 3
        calls api 2
    service api from 1 to 2
      release 1
      release 2
    """)
}

fn end_of(spans: [(Int, Int, Int)]) -> DeadEnd {
  DeadEnd { spans: spans.map(((service, low, high)) => Span { service, low, high }) }
}

test "a dead end around the current versions shows that there's no order" {
  whole = end_of([(0, 0, 1), (1, 0, 0)])
  expect check_impossible(fleet_with("1"), [whole])
  expect not check_impossible(fleet_with("*"), [whole])
}

test "one dead end can lead into another" {
  (early, late) = (end_of([(0, 0, 0), (1, 0, 0)]), end_of([(0, 1, 1), (1, 0, 0)]))
  expect check_impossible(fleet_with("1"), [late, early])
  expect not check_impossible(fleet_with("1"), [each(early, late)])
}

test "a dead end can't have the targets in it, or leave out a service that it relies on" {
  end = each(end_of([]), end_of([(0, 0, 2), (1, 0, 1)]), end_of([(0, 0, 1)]))
  expect not check_impossible(fleet_with("1"), [end])
}

test "a release that's beyond a required one is no way out of a dead end" {
  mark = each("required", "")
  fleet = fleet_file.parse("""
    service web from 1 to 3
      release 1
        calls api 1
      release 2 {mark}
        calls api 2
      release 3
        calls api *
    service api from 1 to 2
      release 1
      release 2
    """)
  expect check_impossible(fleet, [end_of([(0, 0, 0), (1, 0, 0)])]) == (mark == "required")
}

// From web 1, api's upgrade leaves web 2 behind. From web 2, it clashes.
test "an upgrade may be barred for a different reason from each release of a neighbor" {
  range = each("1", "*")
  fleet = fleet_file.parse("""
    service web from 1 to 4
      release 1
        calls api *
      release 2 required
        calls api 1
      release 3
        calls api {range}
      release 4
        calls api 2
    service api from 1 to 2
      release 1
      release 2
    """)
  (left_behind, whole) = (end_of([(0, 0, 0), (1, 1, 1)]), end_of([(0, 0, 2), (1, 0, 0)]))
  expect check_impossible(fleet, [left_behind, whole]) == (range == "1")
  expect not check_impossible(fleet, [whole])
}
