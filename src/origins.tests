import ./process { PipeEnd, Process }
import ./samples { child, daemon, orphan, with_variables }
import ./shapes

fn shape(processes: [Process], traces: Map<Pid, Traces> = Map()) -> Text {
  shapes.of(reconstruct(Census.new(processes, []), traces))
}

test "only a real parent is linked" {
  expect shape([daemon(1), daemon(10), child(11, of: daemon(10))]) == "10>11"
}

test "a session's orphans descend from its leader, whether or not that's still running" {
  orphans: List<Process> = [orphan(11, session: 10), orphan(12, session: 10)]
  expect shape(orphans) == "S10[11 12]"
  expect shape(orphans + [daemon(10)]) == "10~11, 10~12"
}

test "a process that started later isn't taken for the session's leader" {
  expect shape([orphan(11, session: 20), daemon(20)]) == "S20[11]"
  expect shape([daemon(10), orphan(11, session: 20), Process { ..daemon(20), parent: 10 }])
    == "10>20, S20[11]"
}

// As after `setsid server > >(logger) &`, in a script that led session 10.
test "a process that starts a child and then leaves its session keeps its children" {
  server = daemon(11)
  logger = Process { ..orphan(12, session: 10), parent: 11 }
  expect shape([server, logger, child(13, of: server)]) == "11>12, 11>13"
  expect shape([server, Process { ..logger, session: none }]) == "11>12"
  expect shape([daemon(10), Process { ..server, parent: 10 }, logger]) == "10>11, 11>12"
}

test "sessions from outside the namespace aren't taken to be the same one" {
  pids: List<Pid> = [11, 12]
  expect shape(pids.map(pid => Process { ..daemon(pid), session: none, group: none })) == ""
}

fn daemons(pids: [Pid]) -> List<Process> { pids.map(pid => daemon(pid)) }

test "daemons in separate sessions are grouped by their variables" {
  traces = with_variables([(10, "A=1 JOB=x"), (20, "A=1 JOB=y"), (30, "A=1 JOB=x"), (40, "A=1")])
  expect shape(daemons([10, 20, 30, 40]), traces) == "[10 30]"
}

test "a pipe joins daemons whose environments can't be read" {
  holder = Traces { pipes: [PipeEnd { descriptor: 2, inode: 700 }] }
  traces = Map<Pid, Traces>.of_pairs([(10, holder), (20, Traces {}), (30, holder)])
  expect shape(daemons([10, 20, 30]), traces) == "[10 30]"
}

test "an environment that can't be read doesn't make a common variable a clue" {
  var traces = with_variables([(10, "PATH=/bin"), (20, "PATH=/bin")])
  traces[30] = Traces { variables: none, pipes: [] }
  expect shape(daemons([10, 20, 30]), traces) == ""
}

test "an environment that can't be read doesn't set a job apart from the rest of its session" {
  var traces = with_variables([(11, "TTY=1"), (12, "TTY=1"), (20, "")])
  traces[13] = Traces { variables: none, pipes: [] }
  pids: List<Pid> = [11, 12, 13]
  expect shape(pids.map(pid => orphan(pid, session: 10)) + [daemon(20)], traces) == "S10[11 12 13]"
}

test "pipes that can't be read don't set a job apart from the rest of its session" {
  holder = Traces { pipes: [PipeEnd { descriptor: 2, inode: 700 }] }
  traces = Map<Pid, Traces>.of_pairs([(11, holder), (12, holder), (13, Traces {})])
  expect shape(traces.keys().map(pid => orphan(pid, session: 10)), traces) == "S10[11 12 13]"
}

test "a session's jobs are told apart" {
  pids: List<Pid> = [11, 12, 13, 14]
  jobs =
    pids.map(pid => Process { ..orphan(pid, session: 10), group: if pid < 13 { 11 } else { pid } })
  traces = with_variables(pids.map(pid => (pid, "TTY=1")) + [(20, "")])
  expect shape(jobs + [daemon(20)], traces) == "S10[13 14 [11 12]]"
}

test "a daemon is traced to the running shell that shares its variables" {
  shells = daemons([11, 12]).map(shell => Process { ..shell, parent: 10 })
  traces = with_variables([(10, ""), (11, "PANE=1"), (12, "PANE=2"), (20, "PANE=2")])
  expect shape(daemons([10, 20]) + shells, traces) == "10>11, 10>12, 12~20"
}

// Process 21 is a pane of the server 20, and the orphan 30 has the same variable as both.
fn job_beside_a_pane(session: Pid) -> Text {
  traces = with_variables([(20, "A=1"), (21, "A=1"), (30, "A=1"), (40, ""), (50, "")])
  pane = Process { ..daemon(21), parent: 20 }
  shape(daemons([20, 40, 50]) + [pane, orphan(30, session)], traces)
}

test "a vanished leader is only traced to a process that started before it" {
  expect job_beside_a_pane(session: 25) == "20>21, 21~S25[30], [20 S25[30]]"
  expect job_beside_a_pane(session: 10) == "20>21, [20 S10[30]]"
}

test "a login holds its sessions together, and apart from any other's" {
  var traces = with_variables([(10, "APP=x"), (20, "APP=x"), (30, ""), (40, "")])
  logins: List<(Pid, u32)> = [(10, 1), (20, 2), (30, 1), (40, 2)]
  for (pid, login) in logins { traces.get_or_insert(pid, Traces {}).login = login }
  expect shape(daemons([10, 20, 30, 40]), traces) == "[10 30], [20 40]"
}

test "sessions that hold the same logins are equal origins, whichever member has which" {
  shells = daemons([11, 12]).map(shell => Process { ..shell, parent: 10 })
  jobs = [child(21, of: shells[0]), child(22, of: shells[1])]
  logins: List<(Pid, u32)> = [(11, 1), (21, 2), (12, 2), (22, 1), (30, 1)]
  traces = Map.of(logins, ((pid, login)) => (pid, Traces { login }))
  expect shape(daemons([10, 30]) + shells + jobs, traces)
    == "10>11, 10>12, 11>21, 11~30, 12>22, 12~30"
}

test "start times decide between origins that are otherwise alike" {
  traces = with_variables([(10, "A=1"), (20, "B=1"), (21, "A=1 B=1"), (30, "")])
  soon_after = Process { ..daemon(21), started: daemon(20).started + 5 }
  expect shape(daemons([10, 20, 21, 30]), traces) == "[10 21], [20 21]"
  expect shape(daemons([10, 20, 30]) + [soon_after], traces) == "[20 21]"
}

test "many workers don't make their launch's clues look common" {
  workers = List.filled_by(50, at => child(Pid(100 + at), of: daemon(10)))
  launched = workers + daemons([10, 20])
  traces = with_variables(launched.map(process => (process.pid, "JOB=x")) + [(30, "")])
  expect shape(launched + [daemon(30)], traces).ends_with(", [10 20]")
}

// Each row has a process, and the pipes that are its standard input and output.
fn piped(rows: [(Pid, u64, u64)]) -> Text {
  traces = Map.of(rows, ((pid, input, output)) => {
    ends = [PipeEnd { descriptor: 0, inode: input }, PipeEnd { descriptor: 1, inode: output }]
    (pid, Traces { pipes: copy ends })
  })

  shape(daemons(traces.keys()), traces)
}

test "a pipeline is one launch, and not a tie for its middle stages" {
  expect piped([(10, 1, 2), (20, 2, 3), (30, 3, 4), (40, 4, 5), (50, 6, 7)]) == "[10 20 30 40]"
}

test "pipelines that write to the same pipe stay apart, below one ancestor" {
  var traces = Map<Pid, Traces>()
  stages: List<(Pid, Int, u64)> = [(10, 1, 1), (20, 0, 1), (30, 1, 2), (40, 0, 2)]
  for (pid, descriptor, inode) in stages {
    traces[pid] = Traces {
      pipes: [PipeEnd { descriptor, inode }, PipeEnd { descriptor: 2, inode: 9 }],
    }
  }

  expect shape(daemons([10, 20, 30, 40]), traces) == "[[10 20] [30 40]]"
}

// As after `(a &) | cat &` and `(b &) | cat &`, in the running shell 10.
test "two pipelines aren't one because a stage of each has the same parent" {
  shell = daemon(10)
  stages: List<(Pid, Int, u64)> = [(11, 1, 1), (12, 0, 1), (21, 1, 2), (22, 0, 2)]
  var traces = with_variables([(10, ""), (30, "")])
  for (pid, descriptor, inode) in stages {
    traces[pid] = Traces { pipes: [PipeEnd { descriptor, inode }] }
  }

  pids: List<Pid> = [11, 21, 30]
  processes = [shell, child(12, of: shell), child(22, of: shell)]
  expect shape(pids.map(pid => orphan(pid, session: 10)) + processes, traces)
    == "10>12, 10>22, 10~11, 10~21, 10~30"
}

test "pipes that are only held in common make no pipeline" {
  expect piped([(10, 1, 2), (20, 3, 2), (30, 3, 4)]) == "[10 20], [20 30]"
}

// States that the oldest process started the session whose oldest process is `linked`.
fn shape_with_link(processes: [Process], linked: Pid, variables: [(Pid, Str)]) -> Text {
  census = Census.new(processes, [])
  stated = Map<NodeId, NodeId>.of_pairs([(census.find(linked) else panic("it's listed"), 0)])
  shapes.of(reconstruct(census, with_variables(variables), stated))
}

test "a stated link needs no clue, and neither end has to be looked into" {
  expect shape_with_link(daemons([10, 20]), linked: 20, []) == "10~20"
  expect shape_with_link([daemon(10), orphan(21, session: 20)], linked: 21, []) == "10~S20[21]"
}

test "a session with a stated origin joins no launcher, but may be a later one's origin" {
  variables: List<(Pid, Str)> = [(10, ""), (20, "JOB=x"), (30, "JOB=x")]
  expect shape_with_link(daemons([10, 20, 30]), linked: 20, variables) == "10~20, 20~30"
  expect shape_with_link(daemons([10, 20, 30]), linked: 30, variables) == "10~30"

  outsider = Process { ..daemon(20), session: none }
  expect shape_with_link(daemons([10, 30]) + [outsider], linked: 20, variables) == "10~20, 20~30"
}

test "no session is traced to a vanished leader whose origin is stated" {
  processes = [daemon(10), orphan(21, session: 20), daemon(30)]
  expect shape_with_link(processes, linked: 21, [(10, ""), (21, "JOB=x"), (30, "JOB=x")])
    == "10~S20[21]"
}
