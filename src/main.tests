// These tests run the real main on a simulated machine, with a made-up /proc.
import server/scenarios { CommandResult, run_command, write_file }
import ./fake_proc { stat_line, status_lines }

fn with_machine(scene: fn()) {
  scenarios.run(
    main,
    autostart: false,
    files: [("/proc/stat", "cpu 1 2\nbtime 1800000000\n"), ("/proc/self/fdinfo/0", "")],
    scene,
  )
}

// The simulated program runs as user 0.
fn add_process(pid: Int, name: Str, parent: Int, session: Int, user: Int = 0) {
  write_file("/proc/{pid}/stat", stat_line(pid, name, parent, session, started: pid * 6000))
  write_file("/proc/{pid}/status", status_lines(user))
}

// Returns the IDs of the processes that a command draws.
fn drawn_pids(arguments: Str) -> List<Int> {
  run = run_command(arguments)
  expect run.exit_code == 0 and run.stderr == ""
  run.stdout.lines().filter_map(line => {
    (before, some(_)) = line.cut('"') else return none
    before.words().last()?.to_int()
  })
}

test "the caller's orphans are drawn, and nobody else's" with scenarios {
  with_machine(() => {
    add_process(10, "cron", parent: 1, session: 10, user: 7)
    expect run_command("") == CommandResult { stdout: "This account has no orphaned processes.\n" }

    add_process(20, "node", parent: 1, session: 20)
    expect drawn_pids("") == [20]
    expect run_command("").stdout
      .starts_with("20 \"node\"  orphan, started 2027-01-15 08:20:00 UTC; origin unknown\n")
  })
}

test "--reaper names a process that adopts orphans" with scenarios {
  with_machine(() => {
    add_process(10, "tini", parent: 0, session: 10)
    add_process(20, "node", parent: 10, session: 20)
    expect drawn_pids("") == []
    expect drawn_pids("--reaper 10") == [20]
    expect run_command("--reaper 0").exit_code == 2
  })
}

test "a /proc that can't be understood is an error" with scenarios {
  with_machine(() => {
    write_file("/proc/20/stat", "nonsense")
    expect run_command("") == CommandResult {
      exit_code: 1,
      stderr: "whence: \"/proc/20/stat\" isn't in the format that Linux uses\n",
    }
  })
}

test "--user chooses the account, by name or by ID" with scenarios {
  with_machine(() => {
    write_file("/etc/passwd", "root:x:0:0::/root:/bin/sh\nproject:x:7:7::/srv:/bin/sh\n")
    add_process(10, "node", parent: 1, session: 10, user: 7)
    add_process(20, "cron", parent: 1, session: 20)
    expect drawn_pids("--user project") == [10] and drawn_pids("-u 7") == [10]
    expect run_command("-u nobody") == CommandResult {
      exit_code: 1,
      stderr: "whence: /etc/passwd has no account named nobody, so give its user ID\n",
    }

    expect run_command("-u 7 10").exit_code == 2
  })
}

test "processes that are named are drawn, whoever owns them" with scenarios {
  with_machine(() => {
    for pid in [10, 20, 30] { add_process(pid, "node", parent: 1, session: pid, user: pid) }
    expect drawn_pids("30 10 30") == [10, 30]
    expect run_command("10 40")
      == CommandResult { exit_code: 1, stderr: "whence: there's no process 40 that you can see\n" }
  })
}

test "the whole account is looked into, or with --only just the families named" with scenarios {
  with_machine(() => {
    add_process(10, "node", parent: 1, session: 10)
    add_process(11, "node", parent: 10, session: 10)
    add_process(20, "node", parent: 1, session: 20)
    add_process(30, "cron", parent: 1, session: 30, user: 7)
    expect run_command("10").stdout.contains("Couldn't read the environment of 10, 11, 20.\n")
    expect run_command("--only 10").stdout.contains("Couldn't read the environment of 10, 11.\n")
  })
}
