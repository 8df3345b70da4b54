import ./process { PipeEnd }
import ./samples { child, daemon, with_variables }

fn held_by(processes: [Process], traces: Map<Pid, Traces>) -> List<Set<Clue>> {
  by_family(Census.new(processes, []), traces).values().map(held => held.clues)
}

test "a family holds the clues of all its members that were looked into" {
  processes = [daemon(10), child(11, of: daemon(10)), daemon(20)]
  var traces = with_variables([(10, "JOB=a SHLVL=1")])
  traces[11] = Traces { login: 4, pipes: [PipeEnd { descriptor: 2, inode: 700 }] }
  job = Variable { holder: 10, position: 1 }
  clues: List<Clue> = [:group(10), :group(11), :variables([job]), :login(4), :pipe(700), :burst(10)]
  expect held_by(processes, traces) == [Set.of(clues)]
}

test "a burst lasts until a second passes with no start" {
  starts: List<(Pid, Int)> = [(10, 0), (11, 100), (12, 200), (13, 301)]
  processes = starts.map(((pid, started)) => Process { ..daemon(pid), started })
  held = held_by(processes, Map.of(processes, process => (process.pid, Traces {})))
  expect held.map(clues => clues.has(:burst(10))) == [true, true, true, false]
}
