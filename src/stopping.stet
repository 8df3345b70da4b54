// Chooses the process IDs that --ids gives, which the user is about to pass to kill.
import ./cutting { Launch }
import ./process { Pid, Process }
import ./tree { NodeId }

pub table Reason  | phrase: Str {
  tie             | "tie"
  zombie          | "zombie"
  another_account | "another account"
}

// Both lists have the oldest first.
pub data Selection { given: List<NodeId> = [], left_out: List<(NodeId, Reason)> = [] }

pub data RunningUnder { pid: Pid }

pub RunningUnder is Shown {
  fn text(self) -> LogLine { "you're running under process {@pid}" }
}

// Returns this ID and those of the processes that it certainly descends from. The tree won't do for
// that: it lacks whence itself, and has no link from a parent that adopts orphans. A session's
// leader counts, since it's an ancestor even if the generations between have exited.
pub fn lineage(processes: [Process], own_pid: Int) -> List<Int> {
  var pids: List<Int> = [own_pid], at = 0
  while at < pids.size {
    for process in processes {
      if process.pid != pids[at] { continue }
      if process.parent is some(parent) { pids.push_unique(parent) }
      if process.session is some(leader) { pids.push_unique(leader) }
    }

    at += 1
  }

  pids
}

// Sorts the processes of the launches that `asked` is in. `processes` are the census's. It fails if
// it would give one that's in `own_lineage`.
pub fn select(
  processes: [Process],
  launches: [Launch],
  asked: NodeId,
  own_lineage: [Int],
) -> Selection {
  homes = cutting.homes(launches)
  asked_homes = homes.get(asked) else panic("every orphan is in a launch")
  var selection = Selection {}
  for at, process in processes {
    its_homes = homes.get(at) else continue
    if not its_homes.has_any(asked_homes) { continue }

    if its_homes != asked_homes {
      selection.left_out.push((at, :tie))
    } else if process.is_zombie {
      selection.left_out.push((at, :zombie))
    } else if process.user != processes[asked].user {
      selection.left_out.push((at, :another_account))
    } else if own_lineage.has(process.pid) {
      fail RunningUnder { pid: process.pid }
    } else {
      selection.given.push(at)
    }
  }

  selection
}
