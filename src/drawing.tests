import ./census { Census }
import ./origins
import ./process { Pid, Process, Traces }
import ./samples { child, daemon, orphan, with_variables }

// Returns the drawing without its legend.
fn drawn(processes: [Process], wanted: [NodeId], traces: Map<Pid, Traces> = Map()) -> Text {
  tree = origins.reconstruct(Census.new(processes, []), traces)
  draw(tree, wanted, Moment.epoch()).replace("\n{legend}\n", "")
}

fn family() -> List<Process> {
  top = daemon(10)
  [top, child(11, of: top), child(12, of: top), child(13, of: child(11, of: top)), daemon(14)]
}

test "orphans are drawn with their descendants" {
  expect drawn(family(), [0, 4]) == """
    10 "p"  orphan, started 1970-01-01 00:10:00 UTC; origin unknown
    ├── 11 "p"  started 1970-01-01 00:11:00 UTC
    │   └── 13 "p"  started 1970-01-01 00:13:00 UTC
    └── 12 "p"  started 1970-01-01 00:12:00 UTC

    14 "p"  orphan, started 1970-01-01 00:14:00 UTC; origin unknown

    """
}

test "a process is drawn with its ancestors, but not their other descendants" {
  expect drawn(family(), [2]) == """
    10 "p"  orphan, started 1970-01-01 00:10:00 UTC; origin unknown
    └── 12 "p"  started 1970-01-01 00:12:00 UTC

    """
}

test "a name can't forge a line or control the terminal" {
  forger = Process { ..daemon(10), name: "\"\n└── 9\u{1b}[2J" }
  expect drawn([forger], [0])
    == "10 \"\\\"�└── 9�[2J\"  orphan, started 1970-01-01 00:10:00 UTC; origin unknown\n"
}

test "a name can't close its own quotes with a backslash" {
  forger = Process { ..daemon(10), name: `\"  ╌[1]╌ 9` }
  expect drawn([forger], [0]).starts_with(`10 "\\\"  ╌[1]╌ 9"  orphan`)
}

test "an inferred link is dashed, and points to its evidence" {
  processes = [
    orphan(11, session: 10),
    child(12, of: orphan(11, session: 10)),
    orphan(13, session: 10),
  ]
  expect drawn(processes, [0, 2]) == """
    (vanished leader of session 10)  started by 1970-01-01 00:11:00 UTC
    ├╌[1]╌ 11 "p"  orphan, started 1970-01-01 00:11:00 UTC
    │      └── 12 "p"  started 1970-01-01 00:12:00 UTC
    └╌[1]╌ 13 "p"  orphan, started 1970-01-01 00:13:00 UTC

    [1] certain: everything in session 10 descends from its leader

    """
}

test "a process is drawn under each of its equally supported origins" {
  processes = [daemon(10), daemon(20), daemon(30), child(31, of: daemon(30))]
  traces = with_variables([(10, "A=1"), (20, "B=2"), (30, "A=1 B=2")])
  tie = "TIE: one of 2 equally supported origins"
  expect drawn(processes, [0, 1, 2], traces) == """
    (vanished launcher 1)  started by 1970-01-01 00:10:00 UTC
    ├╌[1]╌ 10 "p"  orphan, started 1970-01-01 00:10:00 UTC
    └╌[1]╌ 30 "p"  orphan, started 1970-01-01 00:30:00 UTC; {tie}
           └── 31 "p"  started 1970-01-01 00:31:00 UTC

    (vanished launcher 2)  started by 1970-01-01 00:20:00 UTC
    ├╌[2]╌ 20 "p"  orphan, started 1970-01-01 00:20:00 UTC
    └╌[2]╌ 30 "p"  orphan, started 1970-01-01 00:30:00 UTC; {tie}; descendants shown above

    [1] weak: 4 points
          +4  same $10:1 (2 of 3 sessions)

    [2] weak: 4 points
          +4  same $20:1 (2 of 3 sessions)

    """
}

test "a tied process that's asked about alone is still drawn under both origins" {
  traces = with_variables([(10, "A=1"), (20, "B=2"), (30, "A=1 B=2")])
  expect drawn([daemon(10), daemon(20), daemon(30)], [2], traces).count("╌ 30 \"p\"") == 2
}

test "families that started in the same tick are drawn oldest first" {
  processes =
    [orphan(11, session: 10), daemon(12)].map(process => Process { ..process, started: 0 })
  expect drawn(processes, [0, 1]).starts_with("(vanished leader of session 10)")
}

test "no part of a value is printed after it was split in place" {
  (kept, split_off) = each(
    ("API_KEYS=Zmlyc3RrZXk=", "c2Vjb25kU0VDUkVUa2V5MQ=="),
    ("API_KEYS=Zmlyc3RrZXk=", "c2Vjb25ka2V5MDE="),
    ("TOKENS=AKIAFIRST=admin", "AKIASECOND=deploy"),
  )

  environment = "{kept} {split_off}"
  traces = with_variables([(10, environment), (20, environment), (30, "")])
  expect drawn([daemon(10), daemon(20), daemon(30)], [0, 1], traces) == """
    (vanished launcher 1)  started by 1970-01-01 00:10:00 UTC
    ├╌[1]╌ 10 "p"  orphan, started 1970-01-01 00:10:00 UTC
    └╌[1]╌ 20 "p"  orphan, started 1970-01-01 00:20:00 UTC

    [1] weak: 8 points
          +8  same $10:1, $10:2 (2 of 3 sessions)

    """
}

// The panes 21 and 22 are too young to be the origin of 10, and 11 is its own child.
test "matches with different evidence have different numbers, and are listed oldest first" {
  panes = [daemon(21), daemon(22)].map(pane => Process { ..pane, parent: 20 })
  processes = [daemon(10), Process { ..daemon(11), parent: 10 }, daemon(20)] + panes
  traces = with_variables([(10, "A=1 B=1 C=1"), (11, "C=1"), (20, ""), (21, "B=1"), (22, "A=1")])
  matches = "closest matches: session 21 [1], session 22 [2]"
  expect drawn(processes, [0], traces) == """
    10 "p"  orphan, started 1970-01-01 00:10:00 UTC; origin unknown; {matches}
    └── 11 "p"  started 1970-01-01 00:11:00 UTC

    [1] weak: 8 points
          +8  same $10:2 (2 of 5 sessions)

    [2] weak: 8 points
          +8  same $10:1 (2 of 5 sessions)

    """
}

test "a match never has a link's number, even if their evidence is the same" {
  processes = [daemon(10), daemon(20), daemon(30)]
  var tree = origins.reconstruct(Census.new(processes, []), Map())
  tree.infer(0, child: 1, :between_sessions(Tally.new([])))
  tree.add_match(0, Match { oldest: daemon(30), tally: Tally.new([]) })
  page = draw(tree, [0], Moment.epoch())
  expect page.contains("closest match: session 30 [1]\n└╌[2]╌ 20 ")
}
