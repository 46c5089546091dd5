// Draws files that use the whole notation, which the model's own files don't.
import random { Rng }
import ./listings { admits, numbers }

// These are in order. They're few, so that bounds often fall right on a release, and some are too
// close for a patch to fit between them.
pub const sample_versions: List<Text> =
  "0 0.9 1 1.0.0.1 1.0.1 1.0.2 1.1 1.9 1.9.9 1.10 2 2.0.1 2.1 2.1.1 3 9 10 10.1".words()
    .map(word => copy word)

fn pick(edit rng: Rng, choices: [Text]) -> Text { choices[rng.below(choices.size)] }
fn respelled(edit rng: Rng, version: Str) -> Text { "{version}{pick(edit rng, ["", "", ".0"])}" }

// A range whose bounds are mostly among `likely`.
pub fn random_range(edit rng: Rng, likely: [Text]) -> Text {
  List
    .filled_by(rng.between(1, 2), _ => random_alternative(edit rng, likely))
    .join(pick(edit rng, [" || ", "||"]))
}

fn random_alternative(edit rng: Rng, likely: [Text]) -> Text {
  bounds = List.filled_by(2, _ => {
    version = pick(edit rng, if rng.chance(0.7) { likely } else { sample_versions })
    respelled(edit rng, version)
  })

  match rng.below(20) {
    0 => "*"
    1..=5 => pick(edit rng, ["", "="]) + bounds[0]
    6..=10 => numbers(bounds[0])[..rng.between(1, 3)].map(n => "{n}.").join("") + "x"
    11..=14 => pick(edit rng, ["<", "<=", ">", ">="]) + bounds[0]
    else => "{pick(edit rng, [">", ">="])}{bounds[0]} {pick(edit rng, ["<", "<="])}{bounds[1]}"
  }
}

// Some of `listed` may be outside the rollout.
type Outline { name: Text, listed: List<Text>, current: Text, target: Text }

fn random_outline(edit rng: Rng, take name: Text) -> Outline {
  listed = rng.sample(sample_versions, rng.between(1, 5))
  var rollout = listed.sorted_by(version => numbers(version))
  if rollout.size > 1 and rng.chance(0.3) { _ = rollout.remove(0) }
  if rollout.size > 1 and rng.chance(0.3) { _ = rollout.pop() }
  Outline { name, listed, current: rollout[0], target: rollout[rollout.size - 1] }
}

fn heading(edit rng: Rng, service: Outline) -> Text {
  (current, target) = (respelled(edit rng, service.current), respelled(edit rng, service.target))
  span = if current == target { "at {current}" } else { "from {current} to {target}" }
  "service {service.name} {span}"
}

// `care` is the chance that the range is made to work at the start, and again at the targets.
fn random_call(edit rng: Rng, caller: Outline, release: Str, callee: Outline, care: F64) -> Text {
  var range = random_range(edit rng, callee.listed)
  for (own, other) in [(caller.current, callee.current), (caller.target, callee.target)] {
    if release == own and not admits(range, other) and rng.chance(care) { range.add(" || {other}") }
  }

  "    calls {callee.name} {range}"
}

// `marks` is the chance that a release is marked as required. The seed alone decides the rest.
pub fn random_file(seed: Int, marks: F64 = 0.0) -> Text {
  var rng = random.new(seed), marking = random.new(~seed), lines = List<Text>()
  names: List<Text> = ["api", "API", "db-2", "team/web.v1", "calls"]
  services = rng.sample(names, rng.between(1, 5)).map(name => random_outline(edit rng, name))
  density = (1.0 + 3.0 * rng.float()) / F64(services.size)
  care = if rng.chance(0.25) { 0.6 } else { 1.0 }
  for service in services {
    callees =
      services.filter(other => rng.chance(if other == service { density / 5.0 } else { density }))
    lines.push(heading(edit rng, service))
    for release in service.listed {
      mark = if marking.chance(marks) { " required" } else { "" }
      lines.push("  release {respelled(edit rng, release)}{mark}")
      for callee in rng.sample(callees, callees.size) {
        if rng.chance(0.9) {
          lines.push(random_call(edit rng, service, release, callee, care))
        } else {
          lines.push("    calls {callee.name} none")
        }
      }
    }
  }

  lines.join(pick(edit rng, ["\n", "\r\n", "\n\n", " # release 7\n"]))
}
