// Tests the drawing as a whole, what counts as a clue, and the warnings and errors for what can't
// be read.
import server/scenarios { CommandResult, run_command, write_file }
import ../facts
import ../fake_proc { fdinfo_lines, pipe_mount }
import ../machines { Recipe, account, one_of }
import ../main {
  add_records, given, hidden_note, link_options, refused, report_on, run_on, tie, with_empty_proc,
  with_machine,
}
import ../warnings
import ./scenes { add_leftovers, bare, clueless, launched }

test "a whole account is explained from its clues" with scenarios {
  with_machine(() => {
    add_leftovers()
    report = """
      (vanished launcher 1)  started by 2027-01-15 09:41:00 UTC
      ├╌[1]╌ (vanished leader of session 100)  started by 2027-01-15 09:41:00 UTC
      │      ├╌[2]╌ (vanished launcher 2)  started by 2027-01-15 09:41:00 UTC
      │      │      ├╌[3]╌ 101 "p"  orphan, started 2027-01-15 09:41:00 UTC
      │      │      └╌[3]╌ 102 "p"  orphan, started 2027-01-15 09:41:00 UTC
      │      └╌[2]╌ 110 "p"  orphan, started 2027-01-15 09:50:00 UTC
      │             └── 111 "p"  started 2027-01-15 09:51:00 UTC
      └╌[1]╌ (vanished launcher 3)  started by 2027-01-15 11:20:00 UTC
             ├╌[4]╌ 200 "p"  orphan, started 2027-01-15 11:20:00 UTC
             └╌[4]╌ 210 "p"  orphan, started 2027-01-15 11:30:00 UTC

      (vanished launcher 4)  started by 2027-01-15 13:00:00 UTC
      ├╌[5]╌ 300 "p"  orphan, started 2027-01-15 13:00:00 UTC
      └╌[5]╌ 320 "p"  orphan, started 2027-01-15 13:20:00 UTC; {tie}

      (vanished launcher 5)  started by 2027-01-15 13:10:00 UTC
      ├╌[6]╌ 310 "p"  orphan, started 2027-01-15 13:10:00 UTC
      └╌[6]╌ 320 "p"  orphan, started 2027-01-15 13:20:00 UTC; {tie}

      400 "p"  orphan, started 2027-01-15 14:40:00 UTC; origin unknown

      [1] fair: 38 points
           +38  same login, number 5 (3 of 7 sessions)

      [2] certain: everything in session 100 descends from its leader
           +34  same login, number 5 (5 of 9 families)
            +8  same $PWD (3 of 8 families)

      [3] strong: 156 points
           +76  same process group, 101 (2 of 9 families)
           +76  joined by pipes, output to input, in the pipeline of process 101 (2 of 8 families)
            +4  started in one burst, which began with process 101 (2 of 9 families)

      [4] strong: 104 points
           +42  same pipe, inode 800 (2 of 6 sessions)
           +38  same login, number 5 (3 of 7 sessions)
           +24  same $200:3, $200:4 (2 of 6 sessions)

      [5] strong: 50 points
           +38  same login, number 6 (3 of 7 sessions)
           +12  same $TMUX (2 of 6 sessions)

      [6] strong: 50 points
           +38  same login, number 6 (3 of 7 sessions)
           +12  same $310:3 (2 of 6 sessions)

      ├──     observed: the kernel reports this parent
      ├╌[1]╌  inferred from evidence [1], and may skip generations
      orphan  its parent has exited, or is one that adopts orphans, such as init
      zombie  it has exited and is waiting to be collected, so killing it does nothing
      match   the closest match is the session that shares the most points, and isn't a link
      $12:3   the variable that's entry 3 in /proc/12/environ
      Couldn't read the environment of 400.
      Couldn't read the pipes of 400.

      """
    expect run_command("--user 1000") == CommandResult { stdout: report }
  })
}

// The other tests on generated machines skip /proc and main, so this ties them to the real thing.
test "a generated account gets the same report through /proc" (recipe: Recipe, pick: u8)
    with scenarios {
  machine = one_of(recipe.machines() + recipe.with_zombies(), pick)
  orphans = facts.account_orphans(machine)
  expected = if orphans.is_empty() {
    "This account has no orphaned processes.\n"
  } else {
    machine.drawn(orphans) + warnings.unread(machine.traces())
  }

  warning = if machine.pids().has(1) { "" } else { hidden_note }
  with_empty_proc(() => {
    write_file("/proc/stat", "btime 0\n")
    add_records(machine.records)
    expect run_command("--user {account}{link_options(machine.links)}")
      == CommandResult { stdout: expected + warning }
  })
}

test "routine variables and named pipes aren't clues" with scenarios {
  with_machine(() => {
    names = "_ SHLVL HOME USER LOGNAME SHELL MAIL LANG TERM COLORTERM LS_COLORS"
    routine = names.words().map(name => "{name}=1").join(" ")
    add_records(launched([(101, routine, none), (102, routine, none)], strangers: 5))

    // A named pipe is on the mount of its folder.
    for pid in [101, 102] {
      write_file("/proc/{pid}/fdinfo/1", fdinfo_lines(mount: 30, inode: 700))
    }

    only = "--only 101 102 200 201 202 203 204"
    expect run_command(only).stdout.count("; origin unknown\n") == 7
    expect run_command("--ids 101 --at-least 1 {only}") == given([101])
  })
}

test "a refusal comes with no warnings" with scenarios {
  with_machine(() => {
    var records = clueless(2)
    records[1].environment = none
    expect report_on(records, "--launches").ends_with("\nCouldn't read the environment of 102.\n")
    expect run_on(records, "--launches --link 102:101")
      == refused("process 102 didn't start before process 101's session")
  })
}

// Mounted with hidepid, /proc shows nothing of other accounts.
test "the report says so if /proc hides processes" with scenarios {
  with_empty_proc(() => {
    add_records([bare(20, "node", parent: 1, session: 10)])
    expect run_command("--user 7")
      == CommandResult { stdout: "This account has no orphaned processes.\n{hidden_note}" }
    expect run_command("").stdout.ends_with(hidden_note)
  })
}

test "a report is only given without a warning if no account is hidden" (recipe: Recipe, pick: u8)
    with scenarios {
  machine = one_of(recipe.histories(), pick)
  has_hidepid = each(false, true)
  visible = machine.records.filter(record => record.process.user == account or not has_hidepid)
  with_empty_proc(() => {
    add_records(visible)
    is_warned = run_command("--user {account}").stdout.ends_with(hidden_note)
    expect is_warned == (visible.size < machine.records.size)
  })
}

test "on a kernel that gives no inodes, the report says that pipes weren't read" with scenarios {
  with_machine(() => {
    add_leftovers()
    for end in [3, 4] {
      write_file("/proc/self/fdinfo/{end}", "pos:\t0\nmnt_id:\t{pipe_mount}\n")
    }

    report = run_command("--only 200 210").stdout
    expect report.ends_with("Couldn't read the pipes of 200, 210.\n")
    expect not report.contains("same pipe")
  })
}

test "a /proc that can't be understood is an error" with scenarios {
  with_machine(() => {
    write_file("/proc/20/stat", "nonsense")
    expect run_command("") == refused("\"/proc/20/stat\" isn't in the format that Linux uses")
  })
}
