// Tests what --ids gives, and what it names as left out (rules 9 and 10).
import random
import server/scenarios { run_command }
import ../facts
import ../fake_proc { zombie_threads }
import ../machines { Recipe, one_of }
import ../main {
  add_records, given, hidden_note, left_out, link_options, not_found, refused, report_on, run_on,
  separate, with_empty_proc, with_machine,
}
import ../plain_launches
import ../process { Pid }
import ./scenes {
  clueless, launched, left_by_shell, left_in_session, mixed_children, other_three, pair_and_cousin,
  supervisor_and_pair, three, torn, with_child, wrapper_and_daemon,
}

test "--ids gives a launch's processes, and fewer as --at-least rises" with scenarios {
  with_machine(() => {
    records = pair_and_cousin()
    expect run_on(records, "--ids 102 --at-least 10") == given([101, 102, 103, 104])
    expect run_on(records, "--ids 102 {each("", "--at-least 11", "--at-least 58")}")
      == given([101, 102, 103])
    expect run_on(records, "--ids 102 --at-least 59") == given([102, 103])
  })
}

test "if --ids or --at-least is given twice, the last counts" with scenarios {
  with_machine(() => {
    expect run_on(clueless(2), "--ids 101 --ids 102") == given([102])

    pair = launched([(101, three, none), (102, three, none)], strangers: 5)
    expect report_on(pair).contains("[1] fair: 39 points\n")
    expect run_on(pair, "--ids 101 --at-least 1000 --at-least 39") == given([101, 102])
    expect run_on(pair, "--ids 101 --at-least 39 --at-least 1000") == given([101])
  })
}

test "--at-least takes any points that fit in 63 bits" with scenarios {
  with_machine(() => {
    expect run_on(clueless(2), "--ids 101 --at-least 9223372036854775807") == given([101])

    run = run_on(clueless(2), "--ids 101 --at-least 9223372036854775808")
    expect run.exit_code == 2 and run.stdout == ""
  })
}

test "the process that --ids names counts as named, and others are only compared" with scenarios {
  with_machine(() => {
    add_records(pair_and_cousin())
    expect run_command("--ids 102") == given([101, 102, 103])
    expect run_command("--ids 102 --only") == given([102, 103])
    expect run_command("--ids 102 --only 101 104 200 201 202 203 204") == given([101, 102, 103])
    expect run_command("--ids 102 1").stdout == "101\n102\n103\n"
    expect run_command(each("--ids 99", "--ids 102 99")) == refused(not_found(99))
  })
}

test "--ids gives all of a session" with scenarios {
  with_machine(() => {
    expect run_on(left_in_session(), "--ids 103 {each("", "--at-least 1000")}")
      == given([101, 102, 103])
  })
}

test "--ids keeps a shell apart from what it left behind, and only takes an orphan" with scenarios {
  with_machine(() => {
    expect run_on(left_by_shell(), "--ids 101") == given([101, 102], separate([103]))
    expect run_on(left_by_shell(), "--ids 103") == given([103])
    expect run_on(left_by_shell(), "--ids 102") == refused("process 102 isn't an orphan")
  })
}

test "--ids leaves out a process that isn't in exactly the same launches" with scenarios {
  with_machine(() => {
    expect run_on(torn(), "--ids 101") == given([101], left_out(102, "tie"))
    expect run_on(torn(), "--ids 102") == given([102], left_out(101, "tie") + left_out(103, "tie"))
  })
}

test "--ids leaves out zombies and other accounts, and warns on standard error" with scenarios {
  with_empty_proc(() => {
    remarks = left_out(102, "zombie")
      + left_out(103, "another account")
      + "Couldn't read the environment of 102.\n{hidden_note}"
    expect run_on(mixed_children(), "--ids 101") == given([101, 104], remarks)
  })
}

test "--ids prints not even a blank line if it has no ID to give" with scenarios {
  with_machine(() => {
    var records = launched([(101, "", none)], strangers: 0)
    records[0].threads = zombie_threads
    expect run_on(records, "--ids 101") == given([], left_out(101, "zombie"))
  })
}

test "--ids names the separate launches below what it gives, at any depth" with scenarios {
  with_machine(() => {
    (records, links) = (wrapper_and_daemon(), "--link 102:103 --link 104:105")
    expect run_on(records, "{links} --ids 101") == given([101, 102], separate([103, 104, 105]))
    expect run_on(records, "{links} --ids 103") == given([103, 104], separate([105]))
    expect run_on(records, "--ids 101") == given([101, 102])
  })
}

test "--ids names a separate launch that hangs by clues, until that link is cut" with scenarios {
  with_machine(() => {
    var records = supervisor_and_pair()
    records[1].process.parent = 101
    expect report_on(records).contains("[1] strong: 50 points\n")
    expect run_on(records, "--ids 101") == given([101, 102], separate([103]))
    expect run_on(records, "--ids 101 --at-least 51") == given([101, 102])
  })
}

test "a separate launch isn't named if it only hangs below what's left out" with scenarios {
  with_machine(() => {
    rows: List<(Pid, Str, u64?)> = [
      (101, three, none),
      (102, "{three} {other_three}", none),
      (104, other_three, none),
      (105, "", none),
    ]
    records = with_child(launched(rows, strangers: 4), 103, of: 1)
    expect run_on(records, "--link 103:105 --ids 101")
      == given([101], left_out(102, "tie") + left_out(103, "tie"))
    expect run_on(records, "--link 103:105 --ids 102")
      == given([102, 103], left_out(101, "tie") + left_out(104, "tie") + separate([105]))
  })
}

test "a process that's left out for another reason keeps it, and its place by age" with scenarios {
  with_machine(() => {
    var records = with_child(wrapper_and_daemon(), 106, of: 0)
    for edit record in records[4..] { record.threads = zombie_threads }
    expect run_on(records, "--link 102:103 --ids 101")
      == given([101, 102], separate([103, 104]) + left_out(106, "zombie"))
  })
}

// This doesn't ask what a launch is, or why a process would be left out of one.
test "all that hangs below what --ids gives is given or named, once" (recipe: Recipe, pick: u8)
    with scenarios {
  var rng = random.new(recipe.seed)
  machine = one_of(recipe.machines(), pick)
  page = machine.page()
  at_least = rng.sample(plain_launches.thresholds(page), 1)[0]
  ancestors = plain_launches.uncut_ancestors(machine, page, at_least)
  with_empty_proc(() => {
    add_records(machine.records)
    for orphan in facts.account_orphans(machine) {
      options = "--at-least {at_least}{link_options(machine.links)}"
      run = run_command("--ids {orphan} {options}")
      expect run.exit_code == 0

      ids = run.stdout.lines()
      for pid, above in ancestors {
        if not ids.any(id => above.has(id)) { continue }
        expect ids.count(id => id == "{pid}") + run.stderr.count("whence: left out {pid} (") == 1
      }
    }
  })
}
