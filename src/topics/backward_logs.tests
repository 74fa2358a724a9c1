// Logs whose dates run backward. rollout.tests tries the rule itself on many more orders of lines.
import server/scenarios { CommandResult, run_command, write_file }
import ../fixtures { Word }
import ../main { refusal, with_files }
import ./exports { App, CountLine, export_counts, export_log }
import ./samples { on_pace_report, platforms_counts, usual_counts }

type FewDays = Int where 1 <= it <= 2

test "a newest-first log is refused if two lines for one day differ" with scenarios {
  log = """
    date,version,rollout
    2027-01-05,1.3,20
    2027-01-05,1.3,100
    2027-01-03,1.2,100
    2027-01-01,1.1,100
    """
  with_files(usual_counts, log, () => {
    expect run_command("counts log") == refusal(
      "log:3: 1.3 has different lines for 2027-01-05, and the dates run backward. "
        + "Put the lines in the order that they happened"
    )
    write_file("log", log.replace("1.3,100", "1.3,20%"))
    expect run_command("counts log") == CommandResult { stdout: on_pace_report }
  })
}

test "a newest-first log is refused even where a platform's lines are all for one day"
    with scenarios {
  counts = """
    date,platform,version,devices
    2027-01-07,Android,2.8,4
    2027-01-07,Android,2.9,4
    2027-01-07,Android,2.10,992
    2027-01-07,iOS,2.8,20
    2027-01-07,iOS,2.9,50
    2027-01-07,iOS,2.10,9930
    """
  log = """
    date,platform,version,rollout
    2027-01-05,iOS,2.10,50
    2027-01-05,iOS,2.10,20
    2027-01-04,Android,2.10,100
    """
  with_files(counts, log, () => {
    ran = run_command("counts log")
    expect ran.exit_code == 2 and ran.stdout == "" and ran.stderr.contains("log:3: ")
  })
}

test "a newest-first log is refused whichever platform or day is chosen" with scenarios {
  log = """
    date,platform,version,rollout
    2027-01-05,iOS,1.3,20
    2027-01-05,Android,1.3,100
    2027-01-05,,1.3,100
    2027-01-03,,1.2,100
    2027-01-01,,1.1,100
    """
  with_files(platforms_counts, log, () => {
    ran = run_command("counts log {each("", "--platform Android", "--as-of 2027-01-02")}")
    expect ran.exit_code == 2 and ran.stdout == ""
    expect ran.stderr.starts_with("adoption: log:4: 1.3 has different lines for 2027-01-05")
  })
}

test "a log for several platforms gives the same report upside down, or is refused" (
  logged: List<(App?, FewDays, Bool)>,
) with scenarios {
  var log: List<(App?, Int, Int, Word)> = [(some(App.tv), 0, 8, Word.all)]
  for (app, number, is_full) in logged.sorted_by(line => line.1) {
    log.push((app, number, 8, if is_full { :all } else { :fifth }))
  }

  counts = App.all.map(app => CountLine { app, day: 3, minor: 8, devices: 1 })
  with_files(export_counts(counts, none), export_log(log, none), () => {
    upright = run_command("counts log")
    write_file("log", export_log(log.reversed(), none))
    turned = run_command("counts log")
    expect upright.exit_code == 0
    expect turned == upright or turned.stderr.contains("the dates run backward")
  })
}
