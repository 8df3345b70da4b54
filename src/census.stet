// What the kernel's own records settle: the order of the processes, and which are orphans.
import ./process { Pid, Process }

// Half of the smallest pid_max in common use. Far fewer processes start in one tick.
const wrapped_gap = 16_384

// A process is identified by its position in `processes`, which lists the oldest first.
pub type Census {
  pub readonly processes: List<Process>,
  positions: Map<Pid, Size>,
  reapers: Set<Pid>,
}

pub type Parentage =
  | observed(parent: Size)
  | adopted  // Its parent has exited, or is a reaper, so there's no telling.
  | unseen   // Its parent is hidden from us, or it has none.

// `reapers` are processes that the caller knows to adopt orphans.
pub fn Census.new(unsorted: [Process], reapers: [Pid]) -> Census {
  processes = oldest_first(unsorted)
  var census = Census { processes, positions: Map(), reapers: Set.of(reapers) }
  for at, process in processes { census.positions[process.pid] = at }

  // Linux doesn't say which processes are subreapers, so they have to be recognized.
  census.reapers.add(1)
  for at, process in processes {
    if process.name == "systemd" { census.reapers.add(process.pid) }
    parent = census.find(process.parent else continue) else continue
    if parent < at and census.was_born_elsewhere(at, parent) {
      census.reapers.add(processes[parent].pid)
    }
  }

  census
}

// Leaves out whence itself, whose ID is `own_pid`. It fails if a reaper isn't found.
pub fn Census.of_others(processes: [Process], own_pid: Int, reapers: [Pid]) -> Census {
  others = processes.filter(process => process.pid != own_pid)
  for pid in reapers {
    // A reaper may be hidden from us, and then it's only known as a parent.
    is_parent = processes.any(process => process.parent == pid)
    if not is_parent and not others.any(process => process.pid == pid) {
      fail NoSuchProcess { pid }
    }
  }

  Census.new(others, reapers)
}

// A child is born into its parent's session, and either can only leave it to lead a new one.
fn Census.was_born_elsewhere(self, child_at: Size, parent_at: Size) -> Bool {
  (child, parent) = (@processes[child_at], @processes[parent_at])
  if child.session == parent.session or child.session == child.pid { return false }

  // The parent can only have left a session that's older than itself.
  is_older_session = child.session is none or @leader_position(child_at) <= parent_at
  not (parent.session == parent.pid and is_older_session)
}

// Within one tick, IDs are handed out in rising order, unless they wrap around.
fn oldest_first(processes: [Process]) -> List<Process> {
  by_pid = processes.sorted_by(process => (process.started, process.pid))
  var ordered = List<Process>()
  for tick in by_pid.chunks_by(process => process.started) {
    highest = tick[tick.size - 1].pid
    ordered.append(tick.sorted_by(process => highest - process.pid > wrapped_gap))
  }

  ordered
}

pub fn Census.find(self, pid: Pid) -> Size? { @positions.get(pid) }

pub fn Census.parentage(self, at: Size) -> Parentage {
  parent_pid = @processes[at].parent else return :unseen
  if @reapers.has(parent_pid) { return :adopted }
  parent = @find(parent_pid) else return :unseen

  // A younger one means that the parent exited as we read, and a new process got its ID.
  if parent < at { :observed(parent) } else { :adopted }
}

// Returns the position that the leader of a process's session has, or would have if it were still
// running. IDs are handed out in turn, so the leader came before those that were given the IDs
// between its own and this process's.
pub fn Census.leader_position(self, at: Size) -> Size {
  Process { pid, session, .. } = @processes[at]
  leader = session else return at
  var position = at
  while position > 0 and is_between(leader, @processes[position - 1].pid, pid) { position -= 1 }
  position
}

// Counting up from `first`, and wrapping around if need be, `pid` comes before `last`.
fn is_between(first: Pid, pid: Pid, last: Pid) -> Bool {
  if first <= last { first < pid < last } else { first < pid or pid < last }
}

// Returns these processes and their observed descendants.
pub fn Census.with_descendants(self, tops: [Size]) -> List<Process> {
  var included = Set.of(tops), processes = List<Process>()
  for at, process in @processes {
    if @parentage(at) is :observed(parent) and included.has(parent) { included.add(at) }
    if included.has(at) { processes.push(process) }
  }

  processes
}

// A process and its observed descendants, down to any that has started a session of its own. The
// head is the first member.
pub data Family { head: Size, members: List<Size> }

// The families are listed oldest first. One whose session has no ID here is alone in its own.
pub data Session { id: Pid?, families: List<Family> }

pub fn Census.families(self) -> List<Family> {
  var families = List<Family>(), family_of = List<Size>()
  for at, process in @processes {
    if @parentage(at) is :observed(parent) and process.session != process.pid {
      family_of.push(family_of[parent])
      families[family_of[parent]].members.push(at)
    } else {
      family_of.push(families.size)
      families.push(Family { head: at, members: [at] })
    }
  }

  families
}

pub fn Census.sessions(self) -> List<Session> {
  var sessions = List<Session>(), position_of = Map<Pid, Size>()
  for family in @families() {
    head = @processes[family.head]
    id = head.session

    // A leader is the first in its session, so anything older was in an earlier one with that ID.
    if id == head.pid { position_of[head.pid] = sessions.size }
    position = if id is some(known) {
      position_of.get_or_insert(known, sessions.size)
    } else {
      sessions.size
    }

    if position == sessions.size { sessions.push(Session { id, families: [] }) }
    sessions[position].families.push(family)
  }

  sessions
}

pub data NoSuchProcess { pid: Pid }

pub NoSuchProcess is Shown {
  fn text(self) -> LogLine { "there's no process {@pid} that you can see" }
}

pub data NotAnOrphan { pid: Pid }

pub NotAnOrphan is Shown {
  fn text(self) -> LogLine { "process {@pid} isn't an orphan" }
}
