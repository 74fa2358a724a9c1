// The examples in README.md.
import server/scenarios { run_command }
import ../main { with_files }
import ./samples { example_counts, example_log, platforms_counts, platforms_log }

const readme: [u8] = embed "../../README.md"

test "the example's report begins as README.md says, and has its one slow release" with scenarios {
  with_files(example_counts, example_log, () => {
    lines = run_command("counts log").stdout
    expect readme.contains(lines.lines()[..5].map(line => "    {line}\n").join(""))
    expect lines.count("  slow  ") == 1 and lines.contains("\n2.21     slow  ")
  })
}

test "the example's minimum and its rows are as README.md says" with scenarios {
  with_files(example_counts, example_log, () => {
    lines = run_command("counts log").stdout.lines().map(line => "    {line}\n")
    for start in ["Suggested minimum", "Minimum ", "2.17 ", "2.16 "] {
      shown = lines.last_where(line => line.trim().starts_with(start)) else panic("no such line")
      expect readme.contains(shown)
    }
  })
}

test "the example's average is as README.md says" with scenarios {
  with_files(example_counts, example_log, () => {
    command = "counts log --as-of 2027-01-04"
    expect run_command(command).stdout.contains("Suggested minimum: 2.16. ")
    printed = run_command("{command} --average 7").stdout
    advice = printed.split_text("\n\n").get(2) else panic("no advice")
    expect advice.starts_with("Suggested minimum: 2.15. ")
    expect readme.contains(advice.lines().map(line => "    {line}\n").join(""))
  })
}

test "the report on two platforms begins as README.md says" with scenarios {
  with_files(platforms_counts, platforms_log, () => {
    lines = run_command("counts log").stdout.lines()[..6].map(line => "    {line}\n")
    expect readme.contains(lines.join("").replace("    \n", "\n"))
  })
}
