import ./fleet_file

const sample = """
  service api from 2 to 3
    release 1 required
    release 2 required
    release 2.5
    release 2.6
    release 2.7 required
    release 3 required
    release 4 required
  service db from 2 to 3
    release 2
    release 2.5
    release 3
  service log at 1
    release 1
    release 2
  """

fn sample_without(values: Str) -> Fleet {
  without(fleet_file.parse(sample), values.split(' ').map(value => copy value))
}

fn remaining(values: Str) -> List<Text> {
  sample_without(values).services
    .map(service => service.releases.map(release => release.version.text).join(" "))
}

test "just the named releases are taken out, however they're spelled or repeated" {
  expect remaining(each("api@2.5", "api@2.5.0", "api@02.5 api@2.5"))
    == ["2 2.6 2.7 3", "2 2.5 3", "1"]
  expect remaining("api@2.6 db@2.5 api@2.5") == ["2 2.7 3", "2 3", "1"]
}

test "avoiding a release outside the rollout changes nothing, even if it's marked" {
  expect sample_without(each("api@1", "api@4.0", "log@2 log@2")) == fleet_file.parse(sample)
}

fn expect_refused(reason: Reason, values: [Str]) {
  for value in values {
    _ = sample_without("api@2.5 {value} later") catch Refusal(refusal) {
      expect refusal == Refusal { value, reason }
      continue
    }

    panic("the values were accepted")
  }
}

test "the first bad value is refused, with its reason" {
  expect_refused(:malformed, [
    "", "api", "api:2.5", "api@", "@2.5", "api@v2", "api@2.x", "api@2.5@1",
  ])
  expect_refused(:unknown_service, ["cache@1", "API@2.5"])
  expect_refused(:unknown_release, ["api@2.4", "api@0.5", "api@5", "db@2.6"])
  expect_refused(:current, ["api@2", "db@2.0", "log@1"])
  expect_refused(:target, ["api@3", "db@3.0.0"])
  expect_refused(:required, ["api@2.7", "api@2.7.0"])
}
