// What processes may have in common if they came from the same launch.
import ./census { Census, Family }
import ./environment { Variable }
import ./process { Pid, Process, Traces }

pub type Clue =
  | login(u32)
  | group(Pid)
  | pipe(inode: u64)
  | variables(List<Variable>)
  | burst(first: Pid)  // a run of processes that each started within a second of the last

const burst_gap_ticks = 100

// Each shell or login sets these afresh, so equal values don't suggest a common ancestor.
const routine_variables: List<Text> = [
  "_", "SHLVL", "HOME", "USER", "LOGNAME", "SHELL", "MAIL", "LANG", "TERM", "COLORTERM",
  "LS_COLORS",
]

// Returns the clues that each family holds in any of its members, by the family's head. A family
// is left out if none of its members has traces.
pub fn by_family(census: Census, traces: Map<Pid, Traces>) -> Map<Size, Set<Clue>> {
  var held = Map<Size, Set<Clue>>()
  for family in census.families() {
    for member in family.members {
      process = census.processes[member]
      if traces.get(process.pid) is some(found) {
        held.get_or_insert(family.head, Set()).extend(of_process(process, found))
      }
    }
  }

  add_bursts(edit held, census)
  held
}

fn of_process(process: Process, traces: Traces) -> List<Clue> {
  var clues = List<Clue>()
  if traces.login is some(login) { clues.push(:login(login)) }
  if process.group is some(group) { clues.push(:group(group)) }
  for end in traces.pipes else [] { clues.push(:pipe(end.inode)) }
  for variable in traces.variables else [] {
    if not routine_variables.any(name => name.bytes == variable.name) {
      clues.push(:variables([variable]))
    }
  }

  clues
}

// Only a family's head counts, since its workers may start at any time.
fn add_bursts(edit held: Map<Size, Set<Clue>>, census: Census) {
  heads = held.keys()
  var first = census.processes[heads.first() else return].pid
  for at, head in heads {
    process = census.processes[head]
    if at > 0 and process.started - census.processes[heads[at - 1]].started > burst_gap_ticks {
      first = process.pid
    }

    held.get_or_insert(head, Set()).add(:burst(first))
  }
}
