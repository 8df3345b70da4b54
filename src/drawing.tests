import ./census { Census }
import ./origins
import ./samples { child, daemon, orphan }

// Returns the drawing without its legend.
fn drawn(processes: [Process], wanted: [NodeId], traces: Map<Pid, Traces> = Map()) -> Text {
  tree = origins.reconstruct(Census.new(processes, []), traces)
  draw(tree, wanted, Moment.epoch()).replace("\n{legend}\n", "")
}

fn family() -> List<Process> {
  top = daemon(10)
  [top, child(11, of: top), child(12, of: top), child(13, of: child(11, of: top)), daemon(14)]
}

test "orphans are drawn with their descendants" {
  expect drawn(family(), [0, 4]) == """
    10 "p"  orphan, started 1970-01-01 00:10:00 UTC
    ├── 11 "p"  started 1970-01-01 00:11:00 UTC
    │   └── 13 "p"  started 1970-01-01 00:13:00 UTC
    └── 12 "p"  started 1970-01-01 00:12:00 UTC

    14 "p"  orphan, started 1970-01-01 00:14:00 UTC

    """
}

test "a process is drawn with its ancestors, but not their other descendants" {
  expect drawn(family(), [2]) == """
    10 "p"  orphan, started 1970-01-01 00:10:00 UTC
    └── 12 "p"  started 1970-01-01 00:12:00 UTC

    """
}

test "a name can't forge a line or control the terminal" {
  forger = Process { ..daemon(10), name: "\"\n└── 9\u{1b}[2J" }
  expect drawn([forger], [0]) == "10 \"\\\"�└── 9�[2J\"  orphan, started 1970-01-01 00:10:00 UTC\n"
}

test "an inferred link is dashed, and points to its evidence" {
  processes = [
    orphan(11, session: 10),
    child(12, of: orphan(11, session: 10)),
    orphan(13, session: 10),
  ]
  expect drawn(processes, [0, 2]) == """
    (vanished leader of session 10)  started by 1970-01-01 00:11:00 UTC
    ├╌[1]╌ 11 "p"  orphan, started 1970-01-01 00:11:00 UTC
    │      └── 12 "p"  started 1970-01-01 00:12:00 UTC
    └╌[1]╌ 13 "p"  orphan, started 1970-01-01 00:13:00 UTC

    [1] certain: everything in session 10 descends from its leader

    """
}
