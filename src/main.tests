// Tests of the command line. Those in end_to_end/ try the rest of the program, a topic to a file.
import server/scenarios { run_command }
import ./end_to_end/helpers { expect_failure }

// Runs a scene on a simulated machine, where it can start the real main.
pub fn with_tool(scene: fn()) { scenarios.run(main, autostart: false, scene) }

test "there's help, and there are no operands" with scenarios {
  with_tool(() => {
    expect run_command("--help").stdout.contains("usage")
    expect run_command("--help").stdout.contains("--list")
    expect run_command("file").exit_code == 2
  })
}

test "a wrong command line exits with 2, and makes no file" with scenarios {
  with_tool(() => {
    arguments = each(
      "--date 2027-01-04",
      "--read",
      "--list",
      "--resume 1",
      "--from 1",
      "--journal circles --from 1 {each("--read", "--resume 1")}",
      "--journal circles --resume 1 {each("--read", "--date 2027-01-04")}",
      "--journal circles {each("--resume", "--from")}={each("0", "00", "-1", "1.0", "one", "")}",
      "--journal circles --read --date 2027-01-04",
      "--journal circles --list {each("--date 2027-01-04", "--read", "--resume 1", "--from 1")}",
      "--journal circles --date {each("2027-02-29", "2027-13-01", "2027-1-4", "today", "''")}",
      "TZ=No/Where --journal circles",
    )
    expect_failure(arguments, 2, "circle")
  })
}
