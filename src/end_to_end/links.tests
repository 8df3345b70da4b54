// Tests what a link that's stated with --link does (rule 11), and then when one is refused.
import random
import server/scenarios { run_command }
import ../facts
import ../fake_proc { Record }
import ../machines { Recipe, account, one_of }
import ../main {
  add_records, add_whence, drawn_pids, given, headings, left_out, link_options, not_found, own_pid,
  refused, report_on, run_on, too_young, with_empty_proc, with_machine,
}
import ../process { Pid }
import ../stating { StatedLink }
import ./scenes { bare, clueless, launch_time, left_by_shell, supervisor_and_pair, with_child }

const stated_note = "stated: you gave this link"

// After 101 started, the leader of session 102 left 103 and 104 behind.
fn leaderless_pair() -> List<Record> {
  var records = clueless(4)
  _ = records.remove(1)
  for edit record in records[1..] { record.process.session = 102 }
  records
}

test "--link draws a link that needs no clue, and is never cut" with scenarios {
  with_machine(() => {
    expect report_on(clueless(2), "--link 101:102").starts_with("""
      101 "p"  orphan, started {launch_time}; origin unknown
      └╌[1]╌ 102 "p"  orphan, started {launch_time}

      [1] {stated_note}

      ├──     observed
      """)
    expect headings(report_on(clueless(2), "--link 101:102 --launches --at-least 1000"))
      == ["launch 1: 2 processes; weakest link: stated"]
    expect run_on(clueless(2), "--link 101:102 --ids 102") == given([101, 102])
  })
}

test "a stated link goes to the vanished leader, whichever orphan is given" with scenarios {
  with_machine(() => {
    link = "--link 101:{each(103, 104)}"
    expect report_on(leaderless_pair(), link).starts_with("""
      101 "p"  orphan, started {launch_time}; origin unknown
      └╌[1]╌ (vanished leader of session 102)  started by {launch_time}
             ├╌[2]╌ 103 "p"  orphan, started {launch_time}
             └╌[2]╌ 104 "p"  orphan, started {launch_time}

      [1] {stated_note}

      [2] certain: everything in session 102 descends from its leader

      ├──     observed
      """)
    expect headings(report_on(leaderless_pair(), "{link} --launches"))
      == ["launch 1: 3 processes; weakest link: stated"]
  })
}

test "a linked session joins no launcher, and a later one is traced to it" with scenarios {
  with_machine(() => {
    records = supervisor_and_pair()
    expect report_on(records).contains("launcher")

    report = report_on(records, "--link 101:102")
    expect report.starts_with("""
      101 "p"  orphan, started {launch_time}; origin unknown
      └╌[1]╌ 102 "p"  orphan, started {launch_time}
             └╌[2]╌ 103 "p"  orphan, started {launch_time}

      """)
    expect report.contains("[2] strong: 50 points\n") and not report.contains("launcher")
    expect headings(report_on(records, "--link 101:102 --launches"))[0]
      == "launch 1: 3 processes; weakest link: 50 points"
    expect run_on(records, "--link 101:102 --at-least 51 --ids 101") == given([101, 102])
  })
}

test "what's stated to come from a live shell is a separate launch" with scenarios {
  with_machine(() => {
    var records = left_by_shell()
    records[2].process.session = 103
    expect report_on(records, "--link 102:103 --launches") == """
      launch 1: 2 processes; weakest link: observed
        101 "p"  orphan, started {launch_time}
        102 "bash"  started {launch_time}

      launch 2: 1 process; weakest link: stated; from 102 "bash"
        103 "p"  orphan, started {launch_time}

      """
    expect run_on(records, "--link 101:102") == refused("process 102 isn't an orphan")
  })
}

test "stated links form a chain, in whichever order they're given" with scenarios {
  with_machine(() => {
    links = each("--link 102:103 --link 101:102", "--link 101:102 --link 102:103")
    expect report_on(clueless(3), links).starts_with("""
      101 "p"  orphan, started {launch_time}; origin unknown
      └╌[1]╌ 102 "p"  orphan, started {launch_time}
             └╌[2]╌ 103 "p"  orphan, started {launch_time}

      [1] {stated_note}

      [2] {stated_note}

      """)
    expect run_on(clueless(3), "{links} --ids 103") == given([101, 102, 103])
  })
}

test "the stated links from one origin share a number" with scenarios {
  with_machine(() => {
    expect report_on(clueless(3), "--link 101:102 --link 101:103").starts_with("""
      101 "p"  orphan, started {launch_time}; origin unknown
      ├╌[1]╌ 102 "p"  orphan, started {launch_time}
      └╌[1]╌ 103 "p"  orphan, started {launch_time}

      [1] {stated_note}

      ├──     observed
      """)
  })
}

test "a stated link may cross logins and accounts" with scenarios {
  with_machine(() => {
    var records = clueless(2)
    records[0].process.user = 7
    for at, edit record in records { record.login = u32(at) }
    expect headings(report_on(records, "--link 101:102 --launches"))
      == ["launch 1: 2 processes; weakest link: stated"]
    expect run_command("--link 101:102 --ids 102") == given([102], left_out(101, "another account"))
  })
}

test "neither process of a link counts as named" with scenarios {
  with_machine(() => {
    for pid in [10, 20, 30] { add_records([bare(pid, "node", parent: 1, session: pid)]) }
    expect drawn_pids("--link 10:20 {each("", "--user 0")}") == [10, 20, 30]
    expect run_command("--link 10:20 --only 30") == run_command("--only 30")
    expect run_command("--link 10:20 --only --ids 10")
      == given([10, 20], "Couldn't read the environment of 10.\nCouldn't read the pipes of 10.\n")
  })
}

test "orphans whose sessions have no ID are each linked by themselves" with scenarios {
  with_machine(() => {
    var records = clueless(4)
    for edit record in records { record.process.session = none }
    expect run_on(records, "--link 101:102 --link 101:104 --ids 101") == given([101, 102, 104])
  })
}

test "--link refuses a process that isn't found, even if there are no orphans" with scenarios {
  with_machine(() => {
    add_whence(parent: 1, session: 1)
    expect run_command("--link 98:99") == refused(not_found(98))
    expect run_command("--link 1:99") == refused(not_found(99))
    expect run_command("--link 1:{own_pid}") == refused(not_found(own_pid))
    expect run_on(leaderless_pair(), "--link 4194304:103") == refused(not_found(4_194_304))
  })
}

test "--link refuses a process that isn't an orphan, or else a leader that isn't" with scenarios {
  with_machine(() => {
    records = with_child(left_by_shell(), 104, of: 2)
    expect run_on(records, "--link 101:104") == refused("process 104 isn't an orphan")
    expect run_on(records, "--link 101:103") == refused("process 102 isn't an orphan")
    expect run_on(records, "--link 99:104") == refused(not_found(99))
    expect run_on(records, "--link 101:104 --link 99:103") == refused("process 104 isn't an orphan")
  })
}

test "--link refuses a second link for a session" with scenarios {
  with_machine(() => {
    mode = each("", "--launches", "--ids 101")
    expect run_on(leaderless_pair(), "--link 101:{each(103, 104)} --link 101:104 {mode}")
      == refused("process 104's session is linked twice")
  })
}

test "--link refuses to give a process a younger ancestor, or to make a cycle" with scenarios {
  with_machine(() => {
    expect run_on(clueless(2), "--link 102:101") == refused(too_young(102, 101))
    expect run_on(clueless(2), "--link 101:101") == refused(too_young(101, 101))
    expect run_on(clueless(2), "--link 101:102 --link 102:101") == refused(too_young(102, 101))
    expect run_on(clueless(2), "--link 102:101 --link 99:102") == refused(not_found(99))
  })
}

test "a stated origin has to be older than the leader, running or vanished" with scenarios {
  with_machine(() => {
    var records = clueless(4)
    for edit record in records[2..] { record.process.session = 101 }
    origin = each(102, 103)
    expect run_on(records[each(0, 1)..], "--link {origin}:104") == refused(too_young(origin, 104))
  })
}

test "anything but two process IDs with a colon between them is a wrong option" with scenarios {
  with_machine(() => {
    link = each("101", "101:", ":103", "0:103", "101:103:104", "101:4194305", "+101:103", "a:b")
    run = run_on(leaderless_pair(), "--link {link}")
    expect run.exit_code == 2 and run.stdout == ""
  })
}

test "any links are refused just when the model says, and in its words" (recipe: Recipe, pick: u8)
    with scenarios {
  var rng = random.new(recipe.seed)
  machine = one_of(recipe.linked(), pick)
  highest = (machine.pids().max() else 0) + 1
  with_empty_proc(() => {
    add_records(machine.records)
    for _ in 0..5 {
      var links = machine.links.filter(_ => rng.chance(0.5))
      for _ in 0..rng.between(1, 2) {
        (origin, orphan) = (Pid(rng.between(1, highest)), Pid(rng.between(1, highest)))
        links.insert(rng.below(links.size + 1), StatedLink { origin, orphan })
      }

      run = run_command("--user {account}{link_options(links)}")
      if facts.refusal(machine, links) is some(message) {
        expect run == refused(message)
      } else {
        expect run.exit_code == 0 and run.stdout != "" and run.stderr == ""
      }
    }
  })
}
