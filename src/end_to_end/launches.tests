// Tests the list that --launches prints, and how --at-least cuts it (rules 4 and 7).
import server/scenarios { CommandResult, run_command, write_file }
import ../machines { Recipe, account, one_of }
import ../main {
  add_records, headings, hidden_note, refused, report_on, run_on, with_empty_proc, with_machine,
}
import ../plain_launches
import ../warnings
import ./scenes {
  bare, launch_time, launched, left_by_shell, left_in_session, mixed_children, other_three,
  pair_and_cousin, three, torn,
}

test "--launches lists each launch, or just that of a process which is named" with scenarios {
  with_machine(() => {
    first = """
      launch 1: 3 processes; weakest link: 58 points; link cut: 10 points
        101 "p"  orphan, started {launch_time}
        102 "p"  orphan, started {launch_time}
        103 "p"  started {launch_time}

      """
    second = """
      launch 2: 1 process; weakest link: none; link cut: 10 points
        104 "p"  orphan, started {launch_time}

      """
    strangers = List.filled_by(5, at => """
      launch {3 + at}: 1 process; weakest link: none
        {200 + at} "p"  orphan, started 2027-01-15 11:{20 + at}:00 UTC

      """)
    all = ([first, second] + strangers).join("\n")
    expect report_on(pair_and_cousin(), "--launches") == all
    expect run_command("--launches --user 1000") == CommandResult { stdout: all }
    expect run_command("--launches {each(101, 103)}") == CommandResult { stdout: first }
  })
}

test "--at-least sets the points below which a link is cut" with scenarios {
  with_machine(() => {
    records = pair_and_cousin()
    expect headings(report_on(records, "--launches --at-least 10"))[0]
      == "launch 1: 4 processes; weakest link: 10 points"
    expect report_on(records, "--launches --at-least {each(11, 58)}")
      == report_on(records, "--launches")
    expect headings(report_on(records, "--launches --at-least 59"))[1]
      == "launch 2: 2 processes; weakest link: observed; link cut: 58 points"
  })
}

test "a tied process is listed in each of its launches, whichever is asked about" with scenarios {
  with_machine(() => {
    both = """
      launch 1: 2 processes; weakest link: 50 points
        101 "p"  orphan, started {launch_time}
        102 "p"  orphan, started {launch_time}; TIE: also in launch 2

      launch 2: 2 processes; weakest link: 50 points
        102 "p"  orphan, started {launch_time}; TIE: also in launch 1
        103 "p"  orphan, started {launch_time}

      """
    expect report_on(torn(), "--launches").starts_with("{both}\nlaunch 3: 1 process; ")
    expect run_command("--launches 101") == CommandResult { stdout: both }
  })
}

test "a process in three launches names the other two" with scenarios {
  with_machine(() => {
    last = "R=1 S=1 T=1"
    all = "{three} {other_three} {last}"
    records = launched(
      [(101, all, none), (102, three, none), (103, other_three, none), (104, last, none)],
      4,
    )
    expect report_on(records, "--launches").lines()[1].ends_with("; TIE: also in launches 2, 3")
  })
}

test "a session is one launch, whatever --at-least says" with scenarios {
  with_machine(() => {
    expect report_on(left_in_session()).contains("weak: 4 points")
    expect headings(report_on(left_in_session(), "--launches --at-least 1000"))
      == ["launch 1: 3 processes; weakest link: certain"]
  })
}

test "what a live shell left behind is a separate launch" with scenarios {
  with_machine(() => {
    expect report_on(left_by_shell(), "--launches") == """
      launch 1: 2 processes; weakest link: observed
        101 "p"  orphan, started {launch_time}
        102 "bash"  started {launch_time}

      launch 2: 1 process; weakest link: certain; from 102 "bash"
        103 "p"  orphan, started {launch_time}

      """
  })
}

test "a launch lists zombies and other accounts' processes, and warnings follow" with scenarios {
  with_empty_proc(() => {
    expect report_on(mixed_children(), "--launches") == """
      launch 1: 4 processes; weakest link: observed
        101 "p"  orphan, started {launch_time}
        102 "p"  zombie, started {launch_time}
        103 "p"  started {launch_time}
        104 "p"  started {launch_time}
      Couldn't read the environment of 102.
      {hidden_note}
      """
  })
}

test "--launches refuses a process that's in no launch" with scenarios {
  with_machine(() => {
    expect run_command("--launches")
      == CommandResult { stdout: "This account has no orphaned processes.\n" }

    // Process 1 tops this one's launch, but isn't in it.
    add_records([bare(20, "node", parent: 1, session: 1)])
    expect run_command("--launches 20 1") == refused("process 1 is in no launch")
  })
}

test "options for launches that are wrong exit with 2" with scenarios {
  with_machine(() => {
    run = run_on(
      torn(),
      each(
        "--at-least 20",
        "--launches --at-least 0",
        "--launches --at-least 1.5",
        "--ids 101 --launches",
      ),
    )
    expect run.exit_code == 2 and run.stdout == ""
    expect run_command("--ids 101 --user 1000").exit_code == 2
  })
}

test "a generated account's launches are listed through /proc as the model says" (
  recipe: Recipe,
  pick: u8,
) with scenarios {
  machine = one_of(recipe.histories(), pick)
  page = machine.page()
  launches = plain_launches.all(machine, page, at_least: 40)
  with_empty_proc(() => {
    write_file("/proc/stat", "btime 0\n")
    add_records(machine.records)
    for record in machine.records.filter(record => record.process.user == account) {
      pid = record.process.pid
      list = plain_launches.listed(page, launches, [pid])
      expect run_command("--launches {pid}")
        == if list == "" {
          refused("process {pid} is in no launch")
        } else {
          CommandResult { stdout: list + warnings.unread(machine.traces()) }
        }
    }
  })
}
