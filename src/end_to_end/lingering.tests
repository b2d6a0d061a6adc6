// Replaced tables and empty dated folders stay for --linger, and are then cleared.
import server/scenarios { run_command }
import ../main { with_machine }
import ../samples { line }
import ./machine { at_each_file_operation, files_in, merge_now, send, shown }

with scenarios

test "a replaced table stays for a day, for readers who have the old list" {
  with_machine(() => {
    send("oak/a.csv", line(5, 0))
    expect merge_now().exit_code == 0
    [first] = files_in("out/tables") else panic("there's one table")
    own_copy = each("oak/2027/2027-01-05.mine.csv", "oak/2027/2027-01-05.0123456789abcdef.csv")
    scenarios.write_file("out/tables/{own_copy}", scenarios.read_file("out/tables/{first}") else "")
    scenarios.wait(100h)

    send("oak/a.csv", line(5, 0, "21"))
    expect merge_now().exit_code == 0
    scenarios.wait(23h)
    expect merge_now().exit_code == 0 and files_in("out/tables").has(first)
    scenarios.wait(1h)
    expect merge_now().exit_code == 0 and not files_in("out/tables").has(first)
    expect files_in("out/tables").has(own_copy) and shown().size == 2
  })
}

test "however long a merge stalls, a reader's tables outlast it" {
  set_time_limit(300s)
  with_machine(() => {
    send("oak/a.csv", line(5, 0))
    expect merge_now().exit_code == 0
    send("oak/b.csv", line(5, 0, "21"))
    (result, seen) = at_each_file_operation("merge in out --now --linger 2s", () => {
      scenarios.wait(3s)
      machine.entries()
    })

    expect result.exit_code == 0
    for entry in seen else [] { expect scenarios.read_file("out/{entry.path}") is not none }
  })
}

test "putting back an old list doesn't lose the newer tables" {
  with_machine(() => {
    send("oak/a.csv", line(5, 0))
    expect merge_now().exit_code == 0
    backup = scenarios.read_file("out/list.csv") else panic("there's a list")
    send("oak/a.csv", line(5, 1) + line(6, 0))
    expect merge_now().exit_code == 0

    scenarios.write_file("out/list.csv", backup)
    result = run_command("merge in out --linger 0s")
    expect result.exit_code == 1 and result.stderr.count("no listed table has") == 2
    expect files_in("out/tables").size == 3
  })
}

test "a dated folder goes once it has been empty for a day, and other folders stay" {
  with_machine(() => {
    for folder in ["oak/2027-01-05", "oak/incoming", "17"] { send("{folder}/a.csv", line(5, 0)) }
    expect merge_now().exit_code == 0
    for (pause, left) in [
      (23h, "17 oak oak/2027-01-05 oak/incoming"),
      (1h, "17 oak oak/incoming"),
    ] {
      scenarios.wait(pause)
      expect merge_now().exit_code == 0 and files_in("in", :folder).join(" ") == left
    }
  })
}
