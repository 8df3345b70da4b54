import ./census { Census }
import ./origins
import ./process { Pid, Process }
import ./samples { child, daemon, orphan, with_variables }

// Writes each launch as its processes, its weakest link, and any running top or link that was cut.
// Six strangers make the variables rare, and their own launches are left out.
fn summaries(
  processes: [Process],
  variables: [(Pid, Str)] = [],
  at_least: Threshold = 40,
) -> List<Text> {
  strangers = List.filled_by(6, at => daemon(Pid(200 + at)))
  census = Census.new(processes + strangers, [])
  traces = with_variables(variables + strangers.map(stranger => (stranger.pid, "")))
  tree = origins.reconstruct(census, traces)
  cut(tree, at_least).filter(launch => launch.processes[0] < processes.size).map(launch => {
    var words = launch.processes.map(at => "{census.processes[at].pid}")
    if launch.weakest is some(weakest) { words.push("{weakest}") }
    if tree.nodes[launch.top] is :running(top) { words.push("from {top.pid}") }
    if launch.cut_points is some(points) { words.push("cut {points}") }
    words.join(" ")
  })
}

// It isn't an orphan, since its parent is hidden.
fn shell(pid: Pid) -> Process { Process { ..daemon(pid), parent: 2 } }

const three = "X=1 Y=1 Z=1"
const others = "U=1 V=1 W=1"

test "a link between sessions is cut just when it has too few points" {
  processes = [daemon(10), daemon(20), child(21, of: daemon(20))]
  variables: List<(Pid, Str)> = [(10, three), (20, three)]
  expect summaries(processes, variables, at_least: 48) == ["10 20 21 weighed(48)"]
  expect summaries(processes, variables, at_least: 49) == ["10 cut 48", "20 21 observed cut 48"]
}

test "a link inside a session is never cut, however few its points" {
  processes = [orphan(11, session: 10), orphan(12, session: 10), orphan(13, session: 10)]
  expect summaries(processes, [(11, "PORT=1"), (12, "PORT=1"), (13, "")], at_least: 1000)
    == ["11 12 13 certain"]
}

test "a launch reaches through an orphan to what was left in its session" {
  expect summaries([daemon(10), orphan(11, session: 10)]) == ["10 11 certain"]
}

test "a launch doesn't reach through another process to what was left in its session" {
  leader = Process { ..daemon(20), parent: 10 }
  left = orphan(22, session: 20)
  expect summaries([daemon(10), leader, child(21, of: leader), left, child(23, of: left)])
    == ["10 20 21 observed", "22 23 certain from 20"]
}

test "a live shell and its children are in no launch" {
  expect summaries([shell(10), child(11, of: shell(10))]) == []
}

test "what hangs from a live shell is one launch, until its link is cut" {
  processes = [shell(10), orphan(11, session: 10), daemon(20)]
  variables: List<(Pid, Str)> = [(10, three), (20, three)]
  expect summaries(processes, variables) == ["11 20 weighed(48) from 10"]
  expect summaries(processes, variables, at_least: 49) == ["11 certain from 10", "20 cut 48"]
}

test "launches with the same processes are ordered by their running tops" {
  expect summaries(
    [shell(10), shell(20), daemon(30)],
    [(10, three), (20, others), (30, "{others} {three}")],
  ) == ["30 weighed(48) from 10", "30 weighed(48) from 20"]
}

test "of launches with the same processes, one with no running top is first" {
  last = "R=1 S=1 T=1"
  expect summaries(
    [shell(10), daemon(20), daemon(30)],
    [(10, "{three} {others}"), (20, "{three} {last}"), (30, "{others} {last}")],
  ) == ["20 30 weighed(48)", "20 30 weighed(48) from 10"]
}
