// When a day is merged, and the lateness that's learned for that.
import time
import server/scenarios { run_command, start_command }
import ../main { with_machine }
import ../samples { line }
import ./machine {
  become, files_in, listed, merge_now, merged_after, send, shown, wait_past_midnight,
}

with scenarios

test "each station's day is merged after the lateness that it has shown" {
  with_machine(() => {
    for _ in 0..3 {
      day = wait_past_midnight(1h)
      send("prompt/{day}.csv", "{day}T12:00:00Z,temp,20\n")
      scenarios.wait(10h)
      send("slow/{day}.csv", "{day}T12:00:00Z,temp,20\n")
      scenarios.wait(11m)
      expect run_command("merge in out").exit_code == 0 and files_in("in").is_empty()
    }

    today = time.date(Clock.now())
    for station in ["new", "prompt", "slow"] {
      send("{station}/a.csv", "{today}T09:00:00Z,temp,20\n")
    }

    _ = wait_past_midnight(1h + 5m)
    expect merged_after(0s) == ""
    expect merged_after(10m) == "prompt"
    expect merged_after(4h + 50m) == ""
    expect merged_after(10m) == "new"
    expect merged_after(4h + 50m) == ""
    expect merged_after(10m) == "slow"
  })
}

test "status sums up each station, with the lateness that it has learned" {
  with_machine(() => {
    for _ in 0..3 {
      day = wait_past_midnight(89m + 30s)
      send("oak/a.csv", "{day}T12:00:00Z,temp,20\n")
      send("fig/a.csv", line(5, 0) + line(5, 0, "21") + line(5, day.day))
      expect merge_now().exit_code == 0
    }

    expect run_command("status out").stdout.lines() == [
      "station,days,last_day,supplements,rows,conflicts,usual_minutes_late,shelved",
      "fig,1,2027-01-05,2,5,2,,0",
      "oak,3,2027-03-03,0,3,0,90,0",
    ]
  })
}

test "a file that spans midnight stays until both its days are published" {
  with_machine(() => {
    day = wait_past_midnight(1m)
    today = time.date(Clock.now())
    send("oak/a.csv", "{day}T23:59:30Z,temp,20\n{today}T00:00:30Z,temp,21\n")
    scenarios.wait(7h)
    for _ in 0..2 { expect run_command("merge in out").exit_code == 0 }
    expect listed() == ["oak {day} whole 1"] and files_in("in") == ["oak/a.csv"]
    scenarios.wait(24h)
    expect run_command("merge in out").exit_code == 0
    expect listed() == ["oak {day} whole 1", "oak {today} whole 1"] and files_in("in").is_empty()
  })
}

test "a burst of stragglers makes one table, whoever owns the files" {
  with_machine(() => {
    (reader, options) = each((0, ""), (1000, "--trust-settle"))
    for minute in 0..5 {
      become(0)
      send("oak/{minute}.csv", line(5, minute))
      become(reader)
      expect merged_after(6m, options) == ""
    }

    expect merged_after(4m, options) == "oak" and listed() == ["oak 2027-01-05 whole 5"]
  })
}

test "a day whose files never stop arriving is merged once its first is overdue" {
  with_machine(() => {
    // The tower's clock is stuck on one day. The limit is 24 + 3 + 6 hours.
    for sent in 1..=7 {
      send("oak/{sent}.csv", line(5, sent))
      scenarios.wait(5h)
      expect files_in("in").size == sent
      expect run_command("merge in out --max-wait 3h --settle 6h").exit_code == 0
    }

    expect listed() == ["oak 2027-01-05 whole 7"] and files_in("in").is_empty()
  })
}

test "the watcher merges a day when it's due, and absorbs stragglers weeks later" {
  set_time_limit(120s)
  with_machine(() => {
    day = time.date(Clock.now())
    for hour in 0..6 {
      send("oak/{day}/{hour}.csv", "{day}T0{hour}:00:00Z,temp,20\n")
    }

    process = start_command("watch in out --max-supplements 2 --rescan 24h")
    _ = wait_past_midnight(6h + 9m)
    expect listed().is_empty()
    scenarios.wait(3m)
    expect listed() == ["oak {day} whole 6"] and files_in("in").is_empty()

    scenarios.wait(340h)
    for (hour, tables) in [(6, 2), (7, 3), (8, 1)] {
      send("oak/{day}/{hour}.csv", "{day}T0{hour}:00:00Z,temp,20\n")
      scenarios.wait(12m)
      expect listed().size == tables and shown().size == hour + 1 and files_in("in").is_empty()
    }

    scenarios.wait(49h)
    expect files_in("out/tables").size == 1 and files_in("in", :folder) == ["oak"]
    expect process.exit_code() is none and process.stderr() == ""
  })
}
