// Generates machines for tests, and runs the program's logic on them.
import random { Rng }
import ./census { Census }
import ./drawing
import ./environment { Numbering }
import ./facts
import ./fake_proc { Record, environ, zombie_threads }
import ./origins
import ./pages { Page }
import ./process { Pid, PipeEnd, Process, Traces }
import ./stating { StatedLink }
import ./tree { NodeId, Tree }

// Only this user's processes are looked into.
pub const account: u32 = 1000

// `births` has every process that there ever was, oldest first, with the parent that started it.
// It's empty if the machine has no history. `links` are those that the user states.
pub data Machine { records: List<Record>, births: List<Process> = [], links: List<StatedLink> = [] }

pub data Recipe { samples: List<Sample>, seed: u32 }

const usual_secret = "hunter2"

// Returns all of the recipe's machines. Each part of a value in their environments begins with
// `secret`.
pub fn Recipe.machines(self, secret: Str = usual_secret) -> List<Machine> {
  @unlinked(secret) + @linked(secret)
}

// These have a true history of forks and exits, and no stated links.
pub fn Recipe.histories(self, secret: Str = usual_secret) -> List<Machine> {
  List.filled_by(3, index => lived_in(random.stream(@seed, index), secret))
}

pub fn Recipe.unlinked(self, secret: Str = usual_secret) -> List<Machine> {
  [scrambled(@samples, secret)] + @histories(secret)
}

// Adds stated links to the scrambled machine, and to one that has a history.
pub fn Recipe.linked(self, secret: Str = usual_secret) -> List<Machine> {
  [scrambled(@samples, secret), @histories(secret)[0]].map(
    machine => with_links(machine, random.new(@seed))
  )
}

// Returns all of the machines, with about one in five of their processes made a zombie.
pub fn Recipe.with_zombies(self) -> List<Machine> {
  var all = @machines(), rng = random.new(@seed)
  for edit machine in all {
    for edit record in machine.records {
      if rng.chance(0.2) { record.threads = zombie_threads }
    }
  }

  all
}

// A test that goes through /proc is slow, so it tries one machine in each run. `pick` is generated.
pub fn one_of(machines: [Machine], pick: u8) -> Machine { machines[pick % machines.size] }

// Returns some choices of processes to ask about: all of these, then one of them, then a few.
pub fn requests(pids: [Pid], seed: u32) -> List<List<Pid>> {
  var rng = random.new(seed)
  [copy pids, rng.sample(pids, min(1, pids.size)), pids.filter(_ => rng.chance(0.25))]
}

// Tries to link half of the processes, each to any other, and keeps what shouldn't be refused.
fn with_links(take machine: Machine, take rng: Rng) -> Machine {
  pids = machine.pids()
  for orphan in rng.sample(pids, pids.size / 2) {
    link = StatedLink { origin: pids[rng.below(pids.size)], orphan }
    if facts.refusal(machine, machine.links + [link]) is none { machine.links.push(link) }
  }

  machine
}

type Few = Int where 0 <= it <= 3
type SmallPid = Int where 1 <= it <= 8

pub data Sample {
  started: Few,
  parent: SmallPid?,
  group: SmallPid?,
  session: SmallPid?,
  has_login: Bool,
  values: [Few?; 3],
  is_split: Bool,
  pipes: [Few?; 2],
  is_examined: Bool,
}

// This machine needn't be consistent, since /proc changes while it's read. Process 1 is left out.
fn scrambled(samples: [Sample], secret: Str) -> Machine {
  var records = List<Record>()
  for at, sample in samples.first_items(12) {
    var environment = List<Text>(), pipes = List<PipeEnd>()
    for name, value in sample.values {
      if value is some(number) {
        environment.push("V{name}={secret}={number},{secret}{name}={number}")
      }
    }

    for descriptor, pipe in sample.pipes {
      if pipe is some(inode) { pipes.push(PipeEnd { descriptor, inode: u64(inode) }) }
    }

    records.push(Record {
      process: Process {
        pid: Pid(at + 2),
        name: "p",
        started: sample.started * 70,
        parent: sample.parent else 1,
        group: sample.group,
        session: sample.session,
        user: if sample.is_examined or at % 2 == 0 { account } else { 0 },
      },
      login: if sample.has_login { u32(at % 2) } else { none },
      environment: if sample.is_split { split_in_place(environment) } else { environment },
      pipes,
    })
  }

  Machine { records }
}

// This is what /proc shows after a process has cut its values at their commas, as strtok does.
fn split_in_place(environment: [Text]) -> List<Text> {
  environment.flat_map(entry => entry.split(',').map(part => "{part}"))
}

// Plays a history in which processes start one another, and then about a third of them exit. Few
// scrambled machines have deep trees, pipelines or ties between running origins, but these do.
fn lived_in(take rng: Rng, secret: Str) -> Machine {
  init = Process { pid: 1, name: "p", started: 0, parent: none, group: 1, session: 1, user: 0 }
  var records: List<Record> = [Record { process: init, environment: [], pipes: [] }]
  for _ in 0..rng.between(6, 24) {
    start_another(edit records, edit rng, secret)
    if rng.chance(0.15) { records[rng.below(records.size)].leave_session() }
  }

  births = records.map(record => record.process)
  records.retain(record => record.process.pid == 1 or rng.chance(0.65))
  running = records.map(record => record.process.pid)
  for edit record in records {
    if record.process.parent is some(parent) and not running.has(parent) {
      record.process.parent = 1
    }

    match rng.below(16) {
      0 => record.environment = none
      1 => record.pipes = none
      2 => record.environment = ["worker", secret] + (record.environment else [])
      3 | 4 => record.environment = split_in_place(record.environment else [])
      else => {}
    }
  }

  Machine { records, births }
}

// The child inherits everything, and then changes some of it.
fn start_another(edit records: List<Record>, edit rng: Rng, secret: Str) {
  pid = Pid(records.size + 1)
  previous = records.size - 1
  var child = copy records[rng.below(records.size)]
  child.process.parent = child.process.pid
  child.process.pid = pid
  child.process.started = records[previous].process.started + [0, 1, 100, 101, 6000][rng.below(5)]
  child.process.user = if rng.chance(0.9) { account } else { 0 }
  if rng.chance(0.4) { child.process.group = pid }
  if rng.chance(if child.process.session == 1 { 0.8 } else { 0.4 }) {
    child.process.session = pid
    child.process.group = pid
  }

  if rng.chance(if child.process.parent == 1 { 0.4 } else { 0.05 }) { child.login = u32(pid) }
  for _ in 0..rng.below(3) { child.export(edit rng, secret) }
  match rng.below(8) {
    0 => child.open_pipe(descriptor: 2, inode: u64(pid))
    1 | 2 => {
      // Mostly it's from output to input, but not always.
      records[previous].open_pipe(descriptor: if rng.chance(0.9) { 1 } else { 2 }, inode: u64(pid))
      child.open_pipe(descriptor: if rng.chance(0.9) { 0 } else { 3 }, inode: u64(pid))
    }
    3 | 4 => child.pipes = List<PipeEnd>()
    else => {}
  }

  records.push(child)
}

// It calls setsid, which Linux refuses to a group's leader. Its children stay where they are.
fn Record.leave_session(edit self) {
  if @process.group == @process.pid { return }
  @process.session = @process.pid
  @process.group = @process.pid
}

fn Record.export(edit self, edit rng: Rng, secret: Str) {
  name = ["PWD", "TMUX", "SHLVL", "JOB", "PART", "SHARD", "KEYS"][rng.below(7)]
  value = "{secret}{rng.below(2)}"
  others = (@environment else []).filter(entry => not entry.starts_with("{name}="))
  @environment = others + ["{name}={if name == "KEYS" { "{value}=,{value}==" } else { value }}"]
}

// Keeps them in the order of their descriptors, as /proc lists them.
fn Record.open_pipe(edit self, descriptor: Int, inode: u64) {
  others = (@pipes else []).filter(end => end.descriptor != descriptor)
  @pipes = (others + [PipeEnd { descriptor, inode }]).sorted_by(end => end.descriptor)
}

pub fn Machine.pids(self) -> List<Pid> { @records.map(record => record.process.pid) }

pub fn Machine.record(self, pid: Int) -> Record {
  @records.first_where(record => record.process.pid == pid) else panic("there's no such process")
}

pub fn Machine.census(self) -> Census { Census.new(@records.map(record => record.as_read()), []) }

pub fn Machine.node(self, pid: Int) -> NodeId {
  @census().find(Pid(pid)) else panic("there's no such process")
}

pub fn Machine.traces(self) -> Map<Pid, Traces> {
  var traces = Map<Pid, Traces>(), numbering = Numbering.new()
  for process in @census().processes.filter(process => process.user == account) {
    Record { login, environment, pipes, .. } = @record(process.pid)
    variables = if environment is some(entries) {
      numbering.parse(process.pid, environ(entries))
    } else {
      none
    }

    traces[process.pid] = Traces { login, variables, pipes }
  }

  traces
}

pub fn Machine.tree(self) -> Tree {
  origins.reconstruct(@census(), @traces(), stating.check(@census(), @links))
}

pub fn Machine.drawn(self, wanted: [Pid]) -> Text {
  census = @census()
  drawing.draw(@tree(), wanted.filter_map(pid => census.find(pid)), Moment.epoch())
}

pub fn Machine.page(self) -> Page { pages.read(@drawn(@pids())) }
