// Chooses the process IDs that --ids gives, which the user is about to pass to kill.
import ./cutting { Launch }
import ./process { Pid, Process }
import ./stating { StatedLink }
import ./tree { NodeId }

pub table Reason  | phrase: Str {
  tie             | "tie"
  zombie          | "zombie"
  another_account | "another account"
  separate_launch | "separate launch"
}

// Both lists have the oldest first.
pub data Selection { given: List<NodeId> = [], left_out: List<(NodeId, Reason)> = [] }

pub data RunningUnder { pid: Pid }

pub RunningUnder is Shown {
  fn text(self) -> LogLine { "you're running under process {@pid}" }
}

// Returns this ID and those of the processes that it certainly descends from. The tree won't do for
// that: it lacks whence itself, and has no link from a parent that adopts orphans. A session's
// leader counts, since it's an ancestor even if the generations between have exited, and so does
// the origin that the user states for that session.
pub fn lineage(processes: [Process], links: [StatedLink], own_pid: Int) -> List<Int> {
  claim result.has(own_pid)
  claim every process in processes {
    if result.has(process.pid) { has_forebears(result, process) }
  }

  claim every link in links {
    every orphan in processes {
      every process in processes {
        if orphan.pid == link.orphan
            and is_in_session_of(process, orphan)
            and result.has(process.pid) {
          result.has(link.origin)
        }
      }
    }
  }

  var pids: List<Int> = [own_pid], at = 0
  while at < pids.size {
    invariant pids.has(own_pid) and are_followed(pids, at, processes, links)

    for process in processes {
      if leader_id(process) == pids[at] {
        for link in links {
          if link.orphan == process.pid { pids.push_unique(link.origin) }
        }
      }

      if process.pid != pids[at] { continue }
      if process.parent is some(parent) { pids.push_unique(parent) }
      if process.session is some(leader) { pids.push_unique(leader) }
    }

    at += 1
  }

  pids
}

// It's still the session's ID after the leader has exited. If there's no ID, an orphan stands in.
fn leader_id(process: Process) -> Pid { process.session else process.pid }

// The first `count` of the IDs have their forebears and stated origins in the list.
spec fn are_followed(pids: [Int], count: Int, processes: [Process], links: [StatedLink]) -> Bool {
  0 <= count <= pids.size and every at in 0..count {
    every process in processes {
      (if process.pid == pids[at] { has_forebears(pids, process) })
        and (if leader_id(process) == pids[at] { has_origins(pids, process, links) })
    }
  }
}

spec fn has_forebears(pids: [Int], process: Process) -> Bool {
  (if process.parent is some(parent) { pids.has(parent) })
    and (if process.session is some(leader) { pids.has(leader) })
}

spec fn has_origins(pids: [Int], orphan: Process, links: [StatedLink]) -> Bool {
  every link in links {
    if link.orphan == orphan.pid { pids.has(link.origin) }
  }
}

// An orphan whose session has no ID stands for that session by itself.
spec fn is_in_session_of(process: Process, orphan: Process) -> Bool {
  if orphan.session is none { process.pid == orphan.pid } else { process.session == orphan.session }
}

spec fn is_in_same_launches(launches: [Launch], a: NodeId, b: NodeId) -> Bool {
  every launch in launches { launch.processes.has(a) == launch.processes.has(b) }
}

spec fn belongs(processes: [Process], launches: [Launch], at: NodeId, asked: NodeId) -> Bool {
  at < processes.size
    and asked < processes.size
    and is_in_same_launches(launches, at, asked)
    and not processes[at].is_zombie
    and processes[at].user == processes[asked].user
}

// Goes through the processes of the launches that `asked` is in. `processes` are the census's. It
// fails if it would give one that's in `own_lineage`.
pub fn select(
  processes: [Process],
  launches: [Launch],
  asked: NodeId,
  own_lineage: [Int],
) -> Selection {
  claim if succeeds {
    every at: NodeId {
      result.given.has(at) == belongs(processes, launches, at, asked)
    }
  }

  claim if succeeds {
    every at in result.given { not own_lineage.has(processes[at].pid) }
  }

  claim if fails {
    any at, process in processes {
      own_lineage.has(process.pid) and belongs(processes, launches, at, asked)
    }
  }

  homes = cutting.homes(launches)
  asked_homes = homes.get(asked) else panic("every orphan is in a launch")
  var selection = Selection {}
  for at, process in processes {
    invariant every id: NodeId {
      selection.given.has(id) == (id < at and belongs(processes, launches, id, asked))
    }

    prove every position, launch in launches {
      launch.processes.has(at) == cutting.is_home(homes, at, position)
        and launch.processes.has(asked) == cutting.is_home(homes, asked, position)
    }

    its_homes = homes.get(at) else continue
    prove (its_homes == asked_homes) == is_in_same_launches(launches, at, asked)
    if not its_homes.has_any(asked_homes) { continue }

    if its_homes != asked_homes {
      selection.left_out.push((at, :tie))
    } else if process.is_zombie {
      selection.left_out.push((at, :zombie))
    } else if process.user != processes[asked].user {
      selection.left_out.push((at, :another_account))
    } else if own_lineage.has(process.pid) {
      fail RunningUnder { pid: process.pid }
    } else {
      selection.given.push(at)
    }
  }

  selection
}

// Names the rest of what's `below` the processes that are given, since it would be left running.
pub fn Selection.name_the_rest(edit self, below: [NodeId]) {
  claim @given == old @given
  claim every entry in old @left_out { @left_out.has(entry) }
  claim every at in below {
    @given.has(at) or any entry in @left_out { entry.0 == at }
  }

  known = Set.of(@given + @left_out.map(((at, _)) => at))
  @left_out.append(below.filter(at => not known.has(at)).map(at => (at, Reason.separate_launch)))
  @left_out.sort_by(((at, _)) => at)
}
