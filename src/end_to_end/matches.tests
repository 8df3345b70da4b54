// Tests closest matches (rule 8), in the drawing, in --launches and in --ids.
import server/scenarios { run_command }
import ../fake_proc { Record }
import ../main { given, has_one_launcher, headings, report_on, run_on, tie, with_machine }
import ../process { Pid }
import ../samples { child }
import ./scenes {
  launch_time, launched, other_three, outbid_pipe, supervisor_and_pair, three, with_child,
}

const outbid_evidence = """
  [1] strong: 48 points
       +46  same pipe, inode 700 (2 of 8 sessions)
        +2  started in one burst, which began with process 101 (3 of 8 sessions)

  """

// 101 shares a pipe with 102 and 103, which each have more in common with another.
fn twice_outbid_pipe() -> List<Record> {
  launched(
    [
      (101, "", 700),
      (102, three, 700),
      (103, other_three, 700),
      (104, three, none),
      (105, other_three, none),
    ],
    strangers: 11,
  )
}

// 101 shares a pipe with 102, which has more in common with 103. 101 shares PORT with 104 too.
fn weakly_linked() -> List<Record> {
  var records = launched(
    [(101, "PORT=1", 700), (102, three, 700), (103, three, none), (104, "PORT=1", none)],
    strangers: 4,
  )

  records[3].process.started += 100
  records
}

test "a clue that lost to a better one is shown as the closest match" with scenarios {
  with_machine(() => {
    line =
      "101 \"p\"  orphan, started {launch_time}; origin unknown; closest match: session 102 [1]"
    report = report_on(outbid_pipe())
    expect report.starts_with("""
      {line}

      (vanished launcher 1)  started by {launch_time}
      ├╌[2]╌ 102 "p"  orphan, started {launch_time}
      └╌[2]╌ 103 "p"  orphan, started {launch_time}

      """)
    expect report.contains("\n{outbid_evidence}\n[2] strong: 50 points\n")
    expect report.count("; origin unknown\n") == 5

    // The match isn't drawn for its own sake.
    expect run_command("101").stdout.starts_with("{line}\n\n{outbid_evidence}\n├──     observed")
  })
}

test "a variable that lost is a match too" with scenarios {
  with_machine(() => {
    report = report_on(
      launched([(101, "PORT=1", none), (102, "PORT=1 {three}", none), (103, three, none)], 5)
    )
    expect report.lines()[0].ends_with("; origin unknown; closest match: session 102 [1]")
    expect report.contains(
      "[1] fair: 18 points\n     +16  same $PORT (2 of 8 sessions)\n      +2  "
    )
  })
}

test "matches that tie are all listed, and aren't a tie of origins" with scenarios {
  with_machine(() => {
    report = report_on(twice_outbid_pipe())
    expect report.lines()[0]
      .ends_with("; origin unknown; closest matches: session 102 [1], session 103 [1]")
    expect report.contains("""
      [1] strong: 49 points
           +46  same pipe, inode 700 (3 of 16 sessions)
            +3  started in one burst, which began with process 101 (5 of 16 sessions)

      [2] strong: 75 points
      """)
    expect report.contains("[3] strong: 75 points") and not report.contains("TIE")
  })
}

test "a session's match goes on the line of its vanished leader" with scenarios {
  with_machine(() => {
    var records = outbid_pipe()
    records[0].process.session = 100
    report = report_on(records)
    expect report.starts_with("""
      (vanished leader of session 100)  started by {launch_time}; closest match: session 102 [1]
      └╌[2]╌ 101 "p"  orphan, started {launch_time}

      """)
    expect report.contains("\n{outbid_evidence}\n[2] certain: ")
  })
}

test "a session that has no ID is named by its oldest process" with scenarios {
  with_machine(() => {
    var records = outbid_pipe()
    records[1].process.session = none
    records.push(Record { process: child(300, of: records[1].process) })
    expect report_on(records).lines()[0].ends_with("; closest match: process 102 [1]")
  })
}

test "a session that's drawn below another is no match for it" with scenarios {
  with_machine(() => {
    var records = launched([(101, three, none), (102, three, none)], strangers: 2)
    records[1].process.parent = 101
    expect report_on(records).starts_with("""
      101 "p"  orphan, started {launch_time}; origin unknown
      └── 102 "p"  started {launch_time}

      """)
  })
}

test "a match that's stronger than a session's link is shown too" with scenarios {
  with_machine(() => {
    report = report_on(weakly_linked())
    expect report.starts_with("""
      (vanished launcher 1)  started by {launch_time}
      ├╌[1]╌ 101 "p"  orphan, started {launch_time}; closest match: session 102 [2]
      └╌[1]╌ 104 "p"  orphan, started 2027-01-15 08:00:02 UTC

      (vanished launcher 2)  started by {launch_time}
      ├╌[3]╌ 102 "p"  orphan, started {launch_time}
      └╌[3]╌ 103 "p"  orphan, started {launch_time}

      """)
    expect report.contains("[1] fair: 16 points\n") and report.contains("[3] strong: 50 points\n")
    expect report.contains(outbid_evidence.replace("[1]", "[2]")) and report.count("; closest") == 1
  })
}

test "a match that's only as strong as a session's link isn't shown" with scenarios {
  with_machine(() => {
    rows: List<(Pid, Str, u64?)> = [
      (101, "Q=1 PORT=1", none),
      (102, "Q=1 {three}", none),
      (103, three, none),
      (104, "PORT=1", none),
    ]
    records = launched(rows, strangers: 4)
    report = report_on(records)
    expect has_one_launcher(report, [101, 104]) and report.contains("[1] fair: 18 points\n")
    expect not report.contains("; closest")
    expect not report_on(records, "--launches").contains("; closest")
  })
}

test "a stronger match follows a tie, on each of the session's lines" with scenarios {
  with_machine(() => {
    rows: List<(Pid, Str, u64?)> = [
      (101, "Q=1 PORT=1", 700),
      (102, three, 700),
      (103, three, none),
      (104, "PORT=1", none),
      (105, "Q=1", none),
    ]
    report = report_on(with_child(launched(rows, strangers: 3), 106, of: 0))
    line = " 101 \"p\"  orphan, started {launch_time}; {tie}; closest match: session 102 [2]"
    expect report.contains("{line}\n") and report.contains("{line}; descendants shown above\n")
  })
}

test "a session with a stated origin shows no match" with scenarios {
  with_machine(() => {
    records = launched([(100, "", none)], strangers: 0) + weakly_linked()
    expect not report_on(records, "--link 100:101").contains("; closest match: session 102")
  })
}

test "a linked session is still an older one's closest match" with scenarios {
  with_machine(() => {
    expect report_on(supervisor_and_pair(), "--link 101:103").starts_with("""
      101 "p"  orphan, started {launch_time}; origin unknown
      └╌[1]╌ 103 "p"  orphan, started {launch_time}

      102 "p"  orphan, started {launch_time}; origin unknown; closest match: session 103 [2]

      """)
    expect headings(report_on(supervisor_and_pair(), "--link 101:103 --launches"))[..2] == [
      "launch 1: 2 processes; weakest link: stated",
      "launch 2: 1 process; weakest link: none; closest match: session 103 (50 points)",
    ]
  })
}

test "a launch's heading gives its closest match" with scenarios {
  with_machine(() => {
    expect headings(report_on(outbid_pipe(), "--launches"))[..2] == [
      "launch 1: 1 process; weakest link: none; closest match: session 102 (48 points)",
      "launch 2: 2 processes; weakest link: 50 points",
    ]
  })
}

test "a launch's heading gives all of the matches that tie" with scenarios {
  with_machine(() => {
    expect headings(report_on(twice_outbid_pipe(), "--launches"))[0]
      .ends_with("none; closest matches: session 102, session 103 (49 points)")
  })
}

test "a stronger match is in a heading if the link is cut, and changes no launch" with scenarios {
  with_machine(() => {
    cut = "1 process; weakest link: none; link cut: 16 points"
    expect headings(report_on(weakly_linked(), "--launches"))[..3] == [
      "launch 1: {cut}; closest match: session 102 (48 points)",
      "launch 2: 2 processes; weakest link: 50 points",
      "launch 3: {cut}",
    ]
    expect headings(report_on(weakly_linked(), "--launches --at-least 16"))[0]
      == "launch 1: 2 processes; weakest link: 16 points"
    expect run_on(weakly_linked(), "--ids 101") == given([101])
    expect run_on(weakly_linked(), "--ids 102") == given([102, 103])
  })
}

test "--ids doesn't give a closest match" with scenarios {
  with_machine(() => { expect run_on(outbid_pipe(), "--ids 101") == given([101]) })
}
