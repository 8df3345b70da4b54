// Tests that --ids never gives a process that the user is running under (rule 9).
import server/scenarios
import ../main {
  add_whence, given, headings, left_out, refused, report_on, run_on, separate, with_machine,
}
import ../process { Process }
import ./scenes {
  launched, left_by_shell, left_in_session, supervisor_and_pair, with_child, wrapper_and_daemon,
}

test "--ids refuses to give a process that whence is running under" with scenarios {
  with_machine(() => {
    records = with_child(launched([(101, "", none)], strangers: 0), 102, of: 0)
    add_whence(parent: 102, session: 101)
    expect run_on(records, "--ids 101") == refused("you're running under process 101")
    expect headings(report_on(records, "--launches"))
      == ["launch 1: 2 processes; weakest link: observed"]
  })
}

test "whence runs under a parent that adopts orphans, though no link is drawn" with scenarios {
  with_machine(() => {
    records = left_by_shell()
    add_whence(parent: 102, session: 102)
    expect run_on(records, "--ids 101 --reaper 101") == refused("you're running under process 101")

    // What its shell left behind may still be stopped.
    expect run_on(records, "--ids 103") == given([103])
  })
}

test "whence runs under its session's leader, even once it's an orphan itself" with scenarios {
  with_machine(() => {
    add_whence(parent: 1, session: 102)
    expect run_on(left_by_shell(), "--ids 101") == refused("you're running under process 101")
  })
}

test "an ancestor that's left out anyway is no reason to refuse" with scenarios {
  with_machine(() => {
    var records = left_in_session()
    records[0].process.user = 7
    add_whence(parent: 101, session: 100)
    expect run_on(records, "--ids 103") == given([102, 103], left_out(101, "another account"))
  })
}

test "whence runs under the stated origin of its own session, or of an ancestor's" with scenarios {
  with_machine(() => {
    records = wrapper_and_daemon()
    add_whence(parent: 105, session: 105)
    links = each("--link 102:105", "--link 102:103 --link 104:105")
    expect run_on(records, "{links} --ids 101") == refused("you're running under process 101")
    expect run_on(records, "--link 102:103 --ids 101") == given([101, 102], separate([103, 104]))
  })
}

test "whence runs under its session's stated origin, even if the leader has vanished"
    with scenarios {
  with_machine(() => {
    var records = wrapper_and_daemon()
    records[2].process = Process { ..records[2].process, pid: 107, session: 106, started: 107 }
    add_whence(parent: 1, session: 106)
    expect run_on(records, "--link 102:107 --ids 101")
      == refused("you're running under process 101")
  })
}

test "a stated origin of a session with no ID only counts below that orphan" with scenarios {
  with_machine(() => {
    var records = wrapper_and_daemon()
    for edit record in records { record.process.session = none }
    add_whence(parent: 104, session: none)
    expect run_on(records, "--link 102:103 --ids 101")
      == refused("you're running under process 101")
    expect run_on(records, "--link 102:105 --ids 101") == given([101, 102], separate([105]))
  })
}

test "whence doesn't run under an origin that rests on clues" with scenarios {
  with_machine(() => {
    var records = supervisor_and_pair()
    records[1].process.parent = 101
    add_whence(parent: 103, session: 103)
    expect run_on(records, "--ids 101") == given([101, 102], separate([103]))
  })
}
