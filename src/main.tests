// The command's own job: its input, options, messages and exit codes. These tests run the real main
// on a simulated machine. Those of each planning rule are beside its module, and run main by the
// helpers here.
import server/scenarios { CommandResult, run_command, start_command }
import ./avoidance { order_through, two_ways }

const shop: [u8] = embed "../examples/shop.rollout"
const stuck: [u8] = embed "../examples/stuck.rollout"

fn with_tool(scene: fn()) { scenarios.run(main, autostart: false, scene) }

fn avoid_options(values: [Str]) -> Text { values.map(value => "--avoid '{value}' ").join("") }

// Expects the command to print just this report for the file, with an --avoid for each `avoided`.
pub fn expect_report(input: [u8], exit_code: u8, stdout: Str, avoided: [Str] = []) {
  with_tool(() => {
    scenarios.write_file("in", input)
    expect run_command(avoid_options(avoided) + "in")
      == CommandResult { exit_code, stdout: stdout + "\n" }
  })
}

// Expects the command to refuse the file on its standard input, with this message.
pub fn expect_bad_file(input: Str, message: Str) {
  with_tool(() => {
    expect run_command("-", input) == CommandResult { exit_code: 2, stderr: "rollout: {message}\n" }
  })
}

test "prints an order with the one stop that's needed" with scenarios {
  expect_report(shop, 0, """
    Safe order, 4 upgrades:
      1.  api  2.3 -> 2.5    (intermediate stop)
      2.  web  1.8 -> 2.0
      3.  db   14.9 -> 15.2
      4.  api  2.5 -> 3.0
    """)
}

test "shows the cycle and its bridge when services are stuck" with scenarios {
  expect_report(stuck, 1, """
    No safe order exists among the listed releases.

    Cycle: orders -> billing -> orders (each waits for the next)
      Upgrades come to a stop at orders 1.4.0, billing 3.2:
        orders can't go to 2.0.0, because orders 2.0.0 needs billing 4.x, not 3.2
        billing can't go to 4.0, because orders 1.4.0 needs billing 3.x, not 4.0

    Bridge release needed: orders 1.4.1 (between 1.4.0 and 2.0.0)
      It has to be able to call billing 3.2, billing 4.0.
      It has to serve web 7.0.
      List it in the file as:
        release 1.4.1
          calls billing 3.2 || 4.0

    Once that bridge exists, this order is safe:
      1.  orders   1.4.0 -> 1.4.1  (bridge)
      2.  billing  3.2 -> 4.0
      3.  orders   1.4.1 -> 2.0.0
      4.  web      7.0 -> 7.1
    """)
}

test "reads standard input" with scenarios {
  with_tool(() => {
    expect run_command("-", input: "service db at 14\nrelease 14")
      == CommandResult { stdout: "Nothing to upgrade: every service is at its target.\n" }
    expect run_avoiding("api@2.6") == CommandResult { stdout: order_through("2.5") + "\n" }
  })
}

test "bad input exits with 2" with scenarios {
  with_tool(() => {
    expect run_command("x")
      == CommandResult { exit_code: 2, stderr: "rollout: \"x\": no such file or folder\n" }
    expect run_command("-", input: "# nothing")
      == CommandResult { exit_code: 2, stderr: "rollout: the file lists no services\n" }
    expect run_command("-", input: "\nservice db at 14") == CommandResult {
      exit_code: 2,
      stderr: "rollout: line 2: this service has no 'release 14'\n",
    }

    expect run_command("").exit_code == 2
  })
}

test "an answer that nobody receives exits with 3, whatever it was" with scenarios {
  input = each(shop, stuck)
  with_tool(() => {
    tool = start_command("-")
    tool.close_output()
    tool.type_bytes(input)
    tool.close_input()
    expect tool.wait_for_exit(1s) == 3
    expect tool.stderr().starts_with("rollout: the output is incomplete: ")
  })
}

fn run_avoiding(values: Str, input: Str = two_ways) -> CommandResult {
  run_command(avoid_options(values.split(' ').list()) + "-", input)
}

fn refusal(value: Str, reason: Str) -> CommandResult {
  CommandResult { exit_code: 2, stderr: "rollout: can't avoid '{value}': {reason}\n" }
}

test "the first value that can't be avoided is quoted as it was typed" with scenarios {
  with_tool(() => {
    expect run_avoiding("api@2.5 db@15.2.0") == refusal("db@15.2.0", "it's the service's target")
    expect run_avoiding("api@2.3") == refusal("api@2.3", "it's the service's current release")
    expect run_avoiding("api@2.4 cache@1")
      == refusal("api@2.4", "the file doesn't list that release")
    expect run_avoiding("-api@1 api") == refusal("-api@1", "the file doesn't list that service")
    expect run_avoiding("api@2.5", two_ways.replace("2.5", "2.5 required"))
      == refusal("api@2.5", "it's a required release, which no order may skip")
    for value in ["api:2.5", ""] {
      expect run_avoiding(value) == refusal(value, "expected SERVICE@VERSION, such as api@2.5")
    }
  })
}

test "a mistake in the file comes before a refused value, even in an avoided release"
    with scenarios {
  values = each("cache@1 api@2.5", "api:2.5", "api@2.5")
  input = two_ways.replace("2.5\n    calls db 14.x || 15.x", "2.5")
  with_tool(() => {
    expect run_avoiding(values, input) == CommandResult {
      exit_code: 2,
      stderr: "rollout: line 6: release 2.5 has no 'calls' line for db, which another release in "
        + "the rollout calls: add one with a range or 'none'\n",
    }

    expect run_avoiding(values, "")
      == CommandResult { exit_code: 2, stderr: "rollout: the file lists no services\n" }
  })
}

test "--help describes --avoid" with scenarios {
  with_tool(() => {
    expect run_command("--help").stdout.contains("--avoid SERVICE@VERSION")
  })
}
