// Chooses the process IDs that --ids gives, which the user is about to pass to kill.
import ./census { Census, NotAnOrphan }
import ./launches { Launch, Threshold, homes_in, is_home }
import ./process { Pid, Process }
import ./stating { StatedLink }
import ./tree { NodeId, Tree }

pub table Reason  | phrase: Str {
  tie             | "tie"
  zombie          | "zombie"
  another_account | "another account"
  separate_launch | "separate launch"
}

// Both lists have the oldest first.
pub data Selection { given: List<NodeId>, left_out: List<(NodeId, Reason)> }

pub data RunningUnder { pid: Pid }

pub RunningUnder is Shown {
  fn text(self) -> LogLine { "you're running under process {@pid}" }
}

// Returns this ID and those of the processes that it certainly descends from. The tree won't do for
// that: it lacks whence itself, and has no link from a parent that adopts orphans. A session's
// leader counts, since it's an ancestor even if the generations between have exited, and so does
// the origin that the user states for that session.
pub fn running_under(processes: [Process], links: [StatedLink], own_pid: Int) -> List<Int> {
  claim result.has(own_pid)
  claim every process in processes {
    if result.has(process.pid) { has_forebears(result, process) }
  }

  claim every link in links {
    every orphan in processes {
      every process in processes {
        if orphan.pid == link.orphan
            and is_in_session_of(process, orphan)
            and result.has(process.pid) {
          result.has(link.origin)
        }
      }
    }
  }

  var pids: List<Int> = [own_pid], at = 0
  while at < pids.size {
    invariant pids.has(own_pid) and are_followed(pids, at, processes, links)

    for process in processes {
      if leader_id(process) == pids[at] {
        for link in links {
          if link.orphan == process.pid { pids.push_unique(link.origin) }
        }
      }

      if process.pid != pids[at] { continue }
      if process.parent is some(parent) { pids.push_unique(parent) }
      if process.session is some(leader) { pids.push_unique(leader) }
    }

    at += 1
  }

  pids
}

// It's still the session's ID after the leader has exited. If there's no ID, an orphan stands in.
fn leader_id(process: Process) -> Pid { process.session else process.pid }

// The first `count` of the IDs have their forebears and stated origins in the list.
spec fn are_followed(pids: [Int], count: Int, processes: [Process], links: [StatedLink]) -> Bool {
  0 <= count <= pids.size and every at in 0..count {
    every process in processes {
      (if process.pid == pids[at] { has_forebears(pids, process) })
        and (if leader_id(process) == pids[at] { has_origins(pids, process, links) })
    }
  }
}

spec fn has_forebears(pids: [Int], process: Process) -> Bool {
  (if process.parent is some(parent) { pids.has(parent) })
    and (if process.session is some(leader) { pids.has(leader) })
}

spec fn has_origins(pids: [Int], orphan: Process, links: [StatedLink]) -> Bool {
  every link in links {
    if link.orphan == orphan.pid { pids.has(link.origin) }
  }
}

// An orphan whose session has no ID stands for that session by itself.
spec fn is_in_session_of(process: Process, orphan: Process) -> Bool {
  if orphan.session is none { process.pid == orphan.pid } else { process.session == orphan.session }
}

spec fn is_in_same_launches(launches: [Launch], a: NodeId, b: NodeId) -> Bool {
  every launch in launches { launch.processes.has(a) == launch.processes.has(b) }
}

spec fn belongs(processes: [Process], launches: [Launch], at: NodeId, asked: NodeId) -> Bool {
  at < processes.size
    and asked < processes.size
    and is_in_same_launches(launches, at, asked)
    and not processes[at].is_zombie
    and processes[at].user == processes[asked].user
}

spec fn shares_a_launch(launches: [Launch], a: NodeId, b: NodeId) -> Bool {
  any launch in launches { launch.processes.has(a) and launch.processes.has(b) }
}

// Returns what --ids says of the orphan `asked`. It fails if that isn't an orphan, or if it would
// give one of the `ancestors`, which are the IDs that the user is running under.
pub fn select(
  census: Census,
  tree: Tree,
  asked: NodeId,
  at_least: Threshold,
  ancestors: [Int],
) -> Selection {
  spec cut = launches.cut(tree, at_least)
  claim if succeeds {
    every at: NodeId {
      result.given.has(at) == belongs(census.processes, cut, at, asked)
    }
  }

  claim if succeeds {
    every at in result.given { not ancestors.has(census.processes[at].pid) }
  }

  claim if fails and census.parentage(asked) is :adopted {
    any at, process in census.processes {
      ancestors.has(process.pid) and belongs(census.processes, cut, at, asked)
    }
  }

  // Each other process of its launches is named, with a reason of its own.
  claim if succeeds {
    every at, _ in census.processes {
      if shares_a_launch(cut, at, asked) and not result.given.has(at) {
        any entry in result.left_out { entry.0 == at and entry.1 is not :separate_launch }
      }
    }
  }

  // Nothing below what's given is left running without a word.
  claim if succeeds {
    every at, _ in census.processes {
      if launches.at_or_below(tree, result.given, at_least).get(at) == true {
        result.given.has(at) or any entry in result.left_out { entry.0 == at }
      }
    }
  }

  processes = census.processes
  if census.parentage(asked) is not :adopted { fail NotAnOrphan { pid: processes[asked].pid } }

  reasons = reasons_against(processes, launches.cut(tree, at_least), asked)
  var given = List<NodeId>()
  for at, process in processes {
    if reasons[at] is not none { continue }
    if ancestors.has(process.pid) { fail RunningUnder { pid: process.pid } }
    given.push(at)
  }

  // Of all the separate launches, only those below what's given are worth naming.
  is_below = launches.at_or_below(tree, given, at_least)
  var left_out = List<(NodeId, Reason)>()
  for at, found in reasons {
    reason = found else continue
    if reason is not :separate_launch or is_below[at] { left_out.push((at, reason)) }
  }

  Selection { given, left_out }
}

// Returns why each process can't be given with `asked`, or none if it can.
fn reasons_against(processes: [Process], launches: [Launch], asked: NodeId) -> List<Reason?> {
  claim result.size == processes.size
  claim every at, reason in result { is_fitting(reason, processes, launches, at, asked) }

  homes = homes_in(launches)
  asked_homes = homes.get(asked) else panic("every orphan is in a launch")
  var reasons = List<Reason?>()
  for at, process in processes {
    invariant reasons.size == at
    invariant every id, reason in reasons { is_fitting(reason, processes, launches, id, asked) }

    prove every position, launch in launches {
      launch.processes.has(at) == is_home(homes, at, position)
        and launch.processes.has(asked) == is_home(homes, asked, position)
    }

    reason: Reason? = match homes.get(at) {
      some(its_homes) if its_homes == asked_homes => own_reason(process, asked: processes[asked])
      some(its_homes) if its_homes.has_any(asked_homes) => :tie
      else => :separate_launch
    }

    prove (reason is none) == belongs(processes, launches, at, asked)
    prove (reason is some(:separate_launch)) == not shares_a_launch(launches, at, asked)
    reasons.push(reason)
  }

  reasons
}

spec fn is_fitting(
  reason: Reason?,
  processes: [Process],
  launches: [Launch],
  at: NodeId,
  asked: NodeId,
) -> Bool {
  (reason is none) == belongs(processes, launches, at, asked)
    and (reason is some(:separate_launch)) != shares_a_launch(launches, at, asked)
}

// Returns why a process can't be given even though it's in the same launches as `asked`.
fn own_reason(process: Process, asked: Process) -> Reason? {
  if process.is_zombie { return :zombie }
  if process.user != asked.user { :another_account } else { none }
}

// Returns the text for standard output.
pub fn Selection.given_lines(self, census: Census) -> Text {
  @given.map(at => "{census.processes[at].pid}\n").join("")
}

// Returns the text for standard error.
pub fn Selection.left_out_lines(self, census: Census) -> Text {
  @left_out
    .map(((at, reason)) => "whence: left out {census.processes[at].pid} ({reason.phrase})\n")
    .join("")
}
