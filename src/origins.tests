import ./process { Pid, Process }
import ./samples { child, daemon, orphan }
import ./shapes

fn shape(processes: [Process]) -> Text { shapes.of(reconstruct(Census.new(processes, []))) }

test "only a real parent is linked" {
  expect shape([daemon(1), daemon(10), child(11, of: daemon(10))]) == "10>11"
}

test "a session's orphans descend from its leader, whether or not that's still running" {
  orphans: List<Process> = [orphan(11, session: 10), orphan(12, session: 10)]
  expect shape(orphans) == "S10[11 12]"
  expect shape(orphans + [daemon(10)]) == "10~11, 10~12"
}

test "a process that started later isn't taken for the session's leader" {
  expect shape([orphan(11, session: 20), daemon(20)]) == "S20[11 20]"
}

test "sessions from outside the namespace aren't taken to be the same one" {
  pids: List<Pid> = [11, 12]
  expect shape(pids.map(pid => Process { ..daemon(pid), session: none, group: none })) == ""
}
