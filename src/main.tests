// The command line. The tests of what the commands do are in end_to_end/, with a file for each
// rule.
import server/scenarios { run_command }
import ./end_to_end/machine { files_in, send }
import ./samples { line }

with scenarios

// Runs a scene on a simulated machine that has dayfold installed.
pub fn with_machine(scene: fn()) { scenarios.run(main, autostart: false, scene) }

test "show doesn't take --trust-settle" {
  with_machine(() => {
    result = run_command("show out --trust-settle")
    expect result.exit_code == 2
      and result.stdout == ""
      and result.stderr.contains("--trust-settle")
  })
}

test "--day takes only a day that exists" {
  with_machine(() => {
    send("oak/a.csv", line(5, 0))
    result = run_command("merge in out --now --day 2020-02-30")
    expect result.exit_code == 2 and result.stdout == "" and result.stderr.contains("--day")
    expect files_in("in") == ["oak/a.csv"]
  })
}

test "watch takes neither --station nor --day" {
  with_machine(() => {
    (option, value) = each(("--station", "oak"), ("--day", "2027-01-05"))
    result = run_command("watch in out {option} {value}")
    expect result.exit_code == 2 and result.stderr.contains(option)
  })
}
