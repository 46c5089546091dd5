// rollout [--avoid SERVICE@VERSION]... FILE
import cli
import io
import system
import ./avoidance
import ./fleet_file
import ./planner
import ./report

// Orders service upgrades so that every mix of versions along the way is supported. If there's no
// such order, it says why, and exits with 1.
data Options {
  // the services, their releases and what each calls, or - for standard input
  file: cli.FileOrDash,
  // plan without this release, which can't be current, a target or required
  avoid: List<cli.AnyText>,
}

Options is cli.Cli { file as "FILE", avoid as "--avoid SERVICE@VERSION" }

table Exit      | code: u8 {
  safe_order    | 0
  no_safe_order | 1
  bad_input     | 2
  lost_output   | 3
}

fn complain(exit: Exit, message: Str) -> u8 {
  io.report(exit.code, "rollout: {system.unquoted_line(message)}")
}

fn main() -> u8 {
  options = cli.read<Options>("rollout") catch e { return cli.report(e) }
  file = io.reader_or_stdin(options.file.path()).read_all() catch e {
    return complain(:bad_input, "{e}")
  }

  listed = fleet_file.parse(file) catch mistake {
    return complain(:bad_input, "line {mistake.line}: {mistake.message}")
  }

  // An empty file is more likely a broken pipeline than a rollout with nothing to do.
  if listed.services.is_empty() { return complain(:bad_input, "the file lists no services") }

  fleet = avoidance.without(listed, options.avoid.map(value => value.text())) catch refusal {
    return complain(:bad_input, "can't avoid '{refusal.value}': {refusal.reason.message}")
  }

  verdict = planner.plan(fleet)
  io.write_stdout(report.describe(fleet, verdict)) catch e {
    return complain(:lost_output, "the output is incomplete: {e}")
  }

  if verdict is :safe(_) { Exit.safe_order.code } else { Exit.no_safe_order.code }
}
