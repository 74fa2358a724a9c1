// These tests run the real main on a simulated machine.
import server/scenarios { CommandResult, run_command, write_file }

const counts_file = """
  date,version,devices
  2026-01-01,2.9,1000
  2026-01-02,2.10,400
  2026-01-02,2.9,600
  """

fn with_tool(scene: fn()) {
  scenarios.run(main, autostart: false, files: [("counts.csv", counts_file)], scene)
}

fn refusal(message: Str) -> CommandResult {
  CommandResult { exit_code: 2, stderr: "adoption: {message}\n" }
}

test "the latest day's versions are listed in order" with scenarios {
  with_tool(() => {
    expect run_command("counts.csv") == CommandResult { stdout: "2.9 600\n2.10 400\n" }
  })
}

test "counts that can't be used are refused" with scenarios {
  with_tool(() => {
    expect run_command("missing.csv") == refusal("missing.csv: no such file or folder")
    write_file("counts.csv", "date,version,devices\n2026-01-01,x,1\n")
    expect run_command("counts.csv") == refusal(`counts.csv:2: "x" isn't a version such as 2.10.1`)
    write_file("counts.csv", "date,version,devices\n2026-01-01,2.9,0\n")
    expect run_command("counts.csv") == refusal("counts.csv: no devices are counted")
  })
}
