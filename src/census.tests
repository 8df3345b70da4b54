import ./samples { child, daemon, orphan }

fn parentage_of(pid: Pid, processes: [Process], reapers: [Pid] = []) -> Parentage {
  census = Census.new(processes, reapers)
  census.parentage(census.find(pid) else panic("the test lists this process"))
}

test "a child is observed in its parent's session, or in one that it leads" {
  expect parentage_of(11, [child(11, of: daemon(10)), daemon(10)]) == :observed(0)
  expect parentage_of(11, [daemon(10), Process { ..daemon(11), parent: 10 }]) == :observed(0)
}

test "a reaper's children count as orphans" {
  systemd = Process { ..daemon(10), name: "systemd" }
  expect parentage_of(11, [daemon(11)]) == :adopted
  expect parentage_of(11, [systemd, child(11, of: systemd)]) == :adopted
  expect parentage_of(11, [daemon(10), child(11, of: daemon(10))], reapers: [10]) == :adopted
}

test "a child from another session gives an unknown reaper away" {
  stray = Process { ..orphan(12, session: 11), parent: 10 }
  leader = Process { ..daemon(13), parent: 10 }
  expect parentage_of(each(12, 13), [daemon(10), stray, leader]) == :adopted
}

test "a parent that started later isn't the real one" {
  expect parentage_of(10, [child(10, of: daemon(11)), daemon(11)]) == :adopted
}

test "a parent that we can't see makes no orphan" {
  expect parentage_of(11, [child(11, of: daemon(10))]) == :unseen
  expect parentage_of(1, [Process { ..daemon(1), parent: none }]) == :unseen
}

test "IDs that wrap around within one tick keep their order" {
  pids: List<Pid> = [32_766, 32_767, 300, 301]
  processes = pids.reversed().map(pid => Process { ..daemon(pid), started: 5 })
  expect Census.new(processes, []).processes.map(process => process.pid) == pids
}

test "a vanished leader is placed by its ID, even if IDs wrap around" {
  pids: List<Pid> = [32_000, 32_760, 32_766, 310, 320]
  (session, position) = each((Pid(32_750), 1), (Pid(32_767), 3), (Pid(305), 3), (Pid(315), 4))
  processes = List.filled_by(pids.size, at => Process { ..orphan(pids[at], session), started: at })
  expect Census.new(processes, []).leader_position(4) == position
}

test "a child in an older session doesn't give a reaper away, if the parent may have left that" {
  stray = Process { ..orphan(12, session: 9), parent: 10 }
  expect parentage_of(12, [daemon(10), stray]) == :observed(0)
  expect parentage_of(12, [orphan(10, session: 8), stray]) == :adopted
}
