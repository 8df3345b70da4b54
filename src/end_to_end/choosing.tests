// Tests which processes are asked about and looked into: by default, and with --user, process IDs,
// --only and --reaper.
import random
import server/scenarios { CommandResult, run_command, write_file }
import ../machines { Recipe, account, one_of }
import ../main { add_records, drawn_pids, not_found, refused, tie, with_empty_proc, with_machine }
import ./scenes { add_leftovers, bare }

test "the caller's orphans are drawn, and nobody else's" with scenarios {
  with_machine(() => {
    add_records([bare(10, "cron", parent: 1, session: 10, user: 7)])
    expect run_command("") == CommandResult { stdout: "This account has no orphaned processes.\n" }

    add_records([bare(20, "node", parent: 1, session: 20)])
    expect drawn_pids("") == [20]
    expect run_command("").stdout
      .starts_with("20 \"node\"  orphan, started 2027-01-15 08:20:00 UTC; origin unknown\n")
  })
}

test "--user chooses the account, by name or by ID" with scenarios {
  with_machine(() => {
    write_file("/etc/passwd", "root:x:0:0::/root:/bin/sh\nproject:x:7:7::/srv:/bin/sh\n")
    add_records([
      bare(10, "node", parent: 1, session: 10, user: 7),
      bare(20, "cron", parent: 1, session: 20),
    ])
    expect drawn_pids("--user project") == [10] and drawn_pids("-u 7") == [10]
    expect run_command("-u nobody")
      == refused("/etc/passwd has no account named nobody, so give its user ID")

    expect run_command("-u 7 10").exit_code == 2
  })
}

test "processes that are named are drawn, whoever owns them" with scenarios {
  with_machine(() => {
    for pid in [10, 20, 30] {
      add_records([bare(pid, "node", parent: 1, session: pid, user: u32(pid))])
    }

    expect drawn_pids("30 10 30") == [10, 30]
    expect run_command("10 40") == refused(not_found(40))
  })
}

test "the whole account is looked into, or with --only just the families named" with scenarios {
  with_machine(() => {
    add_records([
      bare(10, "node", parent: 1, session: 10),
      bare(11, "node", parent: 10, session: 10),
      bare(20, "node", parent: 1, session: 20),
      bare(30, "cron", parent: 1, session: 30, user: 7),
    ])
    expect run_command("10").stdout.contains("Couldn't read the environment of 10, 11, 20.\n")
    expect run_command("--only 10").stdout.contains("Couldn't read the environment of 10, 11.\n")
  })
}

test "a clue is weighed against the whole account, or with --only the others named" with scenarios {
  with_machine(() => {
    add_leftovers()
    alone = run_command("320").stdout
    expect drawn_pids("320") == [320, 320] and alone.count(tie) == 2
    expect alone.contains("+12  same $TMUX (2 of 6 sessions)\n")

    among_three = run_command("--only 300 320 400").stdout
    expect drawn_pids("--only 300 320 400") == [300, 320, 400] and not among_three.contains(tie)

    // The environment of 400 can't be read, so nobody is seen to lack PATH or TMUX.
    expect among_three.contains(
      "fair: 34 points\n     +34  same login, number 6 (2 of 3 sessions)\n\n"
    )
  })
}

test "--reaper names a process that adopts orphans" with scenarios {
  with_machine(() => {
    add_records([
      bare(10, "tini", parent: none, session: 10),
      bare(20, "node", parent: 10, session: 20),
    ])
    expect drawn_pids("") == []
    expect drawn_pids("--reaper 10") == [20]
    expect run_command("--reaper 0").exit_code == 2
  })
}

test "--reaper refuses an ID that's no process, and no process's parent" with scenarios {
  with_machine(() => {
    expect run_command("--reaper 4194304") == refused(not_found(4_194_304))

    add_records([bare(20, "node", parent: 1, session: 20)])
    expect run_command("--only 20 --reaper 4194304") == refused(not_found(4_194_304))
  })
}

test "--reaper accepts a hidden process that's a visible one's parent" with scenarios {
  with_machine(() => {
    add_records([bare(20, "node", parent: 10, session: 20)])
    expect drawn_pids("--reaper 10") == [20]
    expect run_command("--only 20 --reaper 10").stdout.starts_with("20 \"node\"  orphan, started ")
  })
}

test "a report is given just when /proc knows of every ID on the command line" (
  recipe: Recipe,
  pick: u8,
) with scenarios {
  var rng = random.new(recipe.seed)
  machine = one_of(recipe.histories(), pick)
  visible = machine.records.filter(_ => rng.chance(0.7))
  pids = visible.map(record => Int(record.process.pid))
  parents = visible.filter_map(record => record.process.parent).map(parent => Int(parent))
  with_empty_proc(() => {
    add_records(visible)
    for _ in 0..5 {
      named = List.filled_by(rng.below(2), _ => rng.between(1, machine.births.size))
      reapers = List.filled_by(rng.below(3), _ => rng.between(1, machine.births.size))
      words = named.map(pid => "{pid}") + reapers.map(pid => "--reaper {pid}")
      run = run_command(words.join(" "))

      unknown = reapers.filter(pid => not pids.has(pid) and not parents.has(pid))
        + named.filter(pid => not pids.has(pid))
      if unknown.is_empty() {
        expect run.exit_code == 0 and run.stdout != "" and run.stderr == ""
      } else {
        expect unknown.any(pid => run == refused(not_found(pid)))
      }
    }
  })
}
