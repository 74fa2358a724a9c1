// These tests run the real main on a simulated machine.
import server/scenarios { CommandResult, run_command, write_file }

const counts_file = """
  date,version,devices
  2026-01-01,2.9,1000
  2026-01-02,2.10,400
  2026-01-02,2.9,600
  """

fn with_tool(scene: fn()) {
  scenarios.run(main, autostart: false, files: [("counts.csv", counts_file)], scene)
}

fn refusal(message: Str) -> CommandResult {
  CommandResult { exit_code: 2, stderr: "adoption: {message}\n" }
}

test "the minimum follows the allowed share and the day" with scenarios {
  (options, advice) = each(
    ("", "Suggested minimum: 2.9. It strands 0 devices (0.00%), and 1% is allowed."),
    ("--allow 60%", "Suggested minimum: 2.10. It strands 600 devices (60.00%), and 60% is"),
    ("--allow 59.9999", "Suggested minimum: 2.9."),
    ("--allow 60 --as-of 2026-01-01", "Suggested minimum: 2.9."),
  )
  with_tool(() => {
    expect run_command("counts.csv {options}").stdout.contains(advice)
  })
}

test "options that can't be used are refused" with scenarios {
  with_tool(() => {
    expect run_command("counts.csv --allow 101").stderr.contains("percentage from 0 to 100")
    expect run_command("counts.csv --as-of 2025-12-31")
      == refusal("counts.csv: no devices are counted up to 2025-12-31")
  })
}

test "counts that can't be used are refused" with scenarios {
  with_tool(() => {
    expect run_command("missing.csv") == refusal("missing.csv: no such file or folder")
    write_file("counts.csv", "date,version,devices\n2026-01-01,x,1\n")
    expect run_command("counts.csv") == refusal(`counts.csv:2: "x" isn't a version such as 2.10.1`)
    write_file("counts.csv", "date,version,devices\n2026-01-01,2.9,0\n")
    expect run_command("counts.csv") == refusal("counts.csv: no devices are counted")
  })
}
