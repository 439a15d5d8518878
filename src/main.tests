// These tests run the real main on a simulated machine.
import server/scenarios { CommandResult, run_command }

fn with_tool(scene: fn()) { scenarios.run(main, autostart: false, scene) }

test "find lists the matching codes" with scenarios {
  with_tool(() => {
    expect run_command("", input: "# a comment\n\nfind elastom\nfind xyz\nquit\nfind deck\n")
      == CommandResult { stdout: "310  elastomeric-bearing  each\nNo element matches.\n" }
  })
}

test "a line that isn't understood is reported, and the run goes on" with scenarios {
  with_tool(() => {
    expect run_command("", input: "fnid deck\nfind elastom\n") == CommandResult {
      exit_code: 1,
      stdout: "310  elastomeric-bearing  each\n",
      stderr: "rollup: line 1: 'fnid' isn't a command; type help to list them\n",
    }
  })
}
