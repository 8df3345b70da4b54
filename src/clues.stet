// What processes may have in common if they came from the same launch.
import graph { UnionFind }
import ./census { Census }
import ./environment { KnownName, Variable }
import ./process { Pid, Process, Traces }

pub type Clue =
  | login(u32)
  | group(Pid)
  | pipe(inode: u64)
  | pipeline(first: Pid)
  | variables(List<Variable>)
  | burst(first: Pid)  // a run of processes that each started within a second of the last

// Where a clue is found. A process's IDs and its start are always known, but the rest may not be.
pub type Source = identity | environment | descriptors

pub fn Clue.source(self) -> Source {
  match self {
    :login(_) | :group(_) | :burst(_) => :identity
    :variables(_) => :environment
    :pipe(_) | :pipeline(_) => :descriptors
  }
}

// The clues of some processes, and the sources that could be read for any of them. They aren't
// known to lack a clue from another source.
pub data Holdings { clues: Set<Clue> = Set(), sources: Set<Source> = Set() }

pub fn Holdings.add_all(edit self, other: Holdings) {
  @clues.add_all(other.clues)
  @sources.add_all(other.sources)
}

const burst_gap_ticks = 100

// Each shell or login sets these afresh, so equal values don't suggest a common ancestor.
const routine_variables: List<KnownName> = [
  "_", "SHLVL", "HOME", "USER", "LOGNAME", "SHELL", "MAIL", "LANG", "TERM", "COLORTERM",
  "LS_COLORS",
]

// Returns the clues that each family holds in any of its members, by the family's head. A family
// is left out if none of its members has traces.
pub fn by_family(census: Census, traces: Map<Pid, Traces>) -> Map<Size, Holdings> {
  var held = Map<Size, Holdings>(), pipes = Map<u64, PipeUse>()
  for family in census.families() {
    for member in family.members {
      process = census.processes[member]
      found = traces.get(process.pid) else continue
      held.get_or_insert(family.head, Holdings {}).add_all(of_process(process, found))
      for end in found.pipes else [] {
        pipes.get_or_insert(end.inode, PipeUse {}).add(family.head, member, end.descriptor)
      }
    }
  }

  join_pipelines(edit held, pipes, census)
  add_bursts(edit held, census)
  held
}

fn of_process(process: Process, traces: Traces) -> Holdings {
  var clues = Set<Clue>(), sources = Set.of([Source.identity])
  if traces.variables is not none { sources.add(:environment) }
  if traces.pipes is not none { sources.add(:descriptors) }

  if traces.login is some(login) { clues.add(:login(login)) }
  if process.group is some(group) { clues.add(:group(group)) }
  for end in traces.pipes else [] { clues.add(:pipe(end.inode)) }
  for variable in traces.variables else [] {
    if variable.name is some(name) and routine_variables.has(name) { continue }
    clues.add(:variables([variable]))
  }

  Holdings { clues, sources }
}

// The families that have a pipe open, and which of them have it as standard input or output. The
// `stages` are the processes that do.
type PipeUse {
  holders: Set<Size> = Set(),
  readers: Set<Size> = Set(),
  writers: Set<Size> = Set(),
  stages: List<Size> = [],
}

fn PipeUse.add(edit self, family: Size, process: Size, descriptor: Int) {
  @holders.add(family)
  if descriptor == 0 { @readers.add(family) }
  if descriptor == 1 { @writers.add(family) }
  if descriptor <= 1 { @stages.push(process) }
}

// Just two families have the pipe, and it leads from one's output to the other's input.
fn PipeUse.is_feed(self) -> Bool {
  [a, b] = @holders.keys() else return false
  (@writers.has(a) and @readers.has(b)) or (@writers.has(b) and @readers.has(a))
}

// The pipes of `a | b | c` become one clue, or b would seem torn between two launches. They're
// chained through processes, since one family may have stages in several pipelines.
fn join_pipelines(edit held: Map<Size, Holdings>, pipes: Map<u64, PipeUse>, census: Census) {
  feeds = pipes.entry_list().filter(pipe => pipe.value.is_feed())
  var pipelines = UnionFind.new()
  for feed in feeds {
    for stage in feed.value.stages { _ = pipelines.union(feed.value.stages[0], stage) }
  }

  for feed in feeds {
    // A set's root is its smallest number, which is the oldest stage.
    first = census.processes[pipelines.find(feed.value.stages[0])].pid
    for family in feed.value.holders {
      _ = held[family].clues.swap_remove(:pipe(feed.key))
      held[family].clues.add(:pipeline(first))
    }
  }
}

// Only a family's head counts, since its workers may start at any time.
fn add_bursts(edit held: Map<Size, Holdings>, census: Census) {
  heads = held.keys()
  var first = census.processes[heads.first() else return].pid
  for at, head in heads {
    process = census.processes[head]
    if at > 0 and process.started - census.processes[heads[at - 1]].started > burst_gap_ticks {
      first = process.pid
    }

    held[head].clues.add(:burst(first))
  }
}
