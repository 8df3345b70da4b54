// A slow, plain account of a machine's families, sessions and clues, written from README.md and
// NOTES.md. It works from the raw records, and must share no code with the program.
import ./fake_proc { Record }
import ./machines { Machine, account }
import ./pages { Listed }
import ./process { Pid }
import ./stating { StatedLink }

// The generated IDs never wrap around.
fn Record.age(self) -> (Int, Int) { (@process.started, @process.pid) }

fn Record.label(self) -> Text { "{@process.pid}" }

fn oldest_first(machine: Machine) -> List<Record> {
  machine.records.sorted_by(record => record.age())
}

fn examined(records: [Record]) -> List<Record> {
  records.filter(record => record.process.user == account)
}

fn reported_parent(machine: Machine, child: Record) -> Record? {
  machine.records.first_where(record => record.process.pid == child.process.parent)
}

// The parent leads a session, and the one that its child is in began before it did.
fn may_have_left(machine: Machine, parent: Record, child: Record) -> Bool {
  parent.process.session == parent.process.pid
    and (child.process.session is none or deadline_of(machine, child) <= parent.age())
}

pub fn is_orphan(machine: Machine, record: Record) -> Bool {
  parent = reported_parent(machine, record) else return record.process.parent == 1
  adopts = machine.records.any(other => {
    other.process.parent == parent.process.pid
      and other.age() > parent.age()
      and other.process.session != parent.process.session
      and other.process.session != other.process.pid
      and not may_have_left(machine, parent, other)
  })

  parent.process.pid == 1 or adopts or parent.age() >= record.age()
}

pub fn orphans(machine: Machine) -> List<Pid> {
  machine.records.filter(record => is_orphan(machine, record)).map(record => record.process.pid)
}

// Returns those that are asked about by default, or with --user.
pub fn account_orphans(machine: Machine) -> List<Pid> {
  orphans(machine).filter(pid => machine.record(pid).process.user == account)
}

pub fn real_parent(machine: Machine, child: Record) -> Record? {
  if is_orphan(machine, child) { none } else { reported_parent(machine, child) }
}

fn head_of(machine: Machine, record: Record) -> Record {
  parent = real_parent(machine, record) else return record
  if record.process.session == record.process.pid { record } else { head_of(machine, parent) }
}

// Returns the label of what's at the top of a family's session.
fn top_of(machine: Machine, head: Record) -> Text {
  id = head.process.session else return head.label()
  has_leader = machine.records.any(leader => {
    leader.process.pid == id
      and leader.process.session == id
      and leader.age() <= head.age()
      and head_of(machine, leader) == leader
  })

  if has_leader { "{id}" } else { "vanished leader of session {id}" }
}

// Returns the message with which these links should be refused, if they should.
pub fn refusal(machine: Machine, links: [StatedLink]) -> Text? {
  for at, link in links {
    for pid in [link.origin, link.orphan] {
      if not machine.pids().has(pid) { return "there's no process {pid} that you can see" }
    }

    top = linked_top(machine, link)
    for pid in [Int(link.orphan), top.to_int() else link.orphan] {
      if not is_orphan(machine, machine.record(pid)) { return "process {pid} isn't an orphan" }
    }

    if links[..at].any(earlier => linked_top(machine, earlier) == top) {
      return "process {link.orphan}'s session is linked twice"
    }
  }

  link = try links.first_where(one => is_too_young(machine, one))
  "process {link.origin} didn't start before process {link.orphan}'s session"
}

// Returns the label of what a stated link leads to.
pub fn linked_top(machine: Machine, link: StatedLink) -> Text {
  top_of(machine, machine.record(link.orphan))
}

fn is_too_young(machine: Machine, link: StatedLink) -> Bool {
  top = linked_top(machine, link)
  members = oldest_first(machine).filter(record => top_of(machine, head_of(machine, record)) == top)
  machine.record(link.origin).age() >= deadline_of(machine, members[0])
}

// Two values of $PWD may read the same, so a clue is also known by which units hold it.
pub data Shared { listed: Listed, holding: List<Bool> }

// A family or a session. Its members are listed oldest first, and `findings` are the clues that it
// shares with any other.
pub data Unit {
  label: Text,
  top: Text,
  members: List<Record>,
  clues: Set<Text> = Set(),
  findings: List<Shared> = [],
}

pub fn families(machine: Machine) -> List<Unit> {
  var units = oldest_first(machine)
    .group_by(record => head_of(machine, record).label())
    .map((label, members) => Unit { label, top: top_of(machine, members[0]), members })
  all = copy units
  for edit unit in units { unit.clues = clues_of(unit, all) }
  weighed(machine, units, "families")
}

pub fn sessions(machine: Machine) -> List<Unit> {
  units = families(machine).group_by(family => family.top).map((top, parts) => Unit {
    label: top,
    top,
    members: parts.flat_map(family => family.members).sorted_by(member => member.age()),
    clues: Set.of(parts.flat_map(family => family.clues.keys())),
  })

  weighed(machine, units, "sessions")
}

// A variable is its whole entry. Any other clue is the phrase that describes it, which has no =.
fn clues_of(family: Unit, all: [Unit]) -> Set<Text> {
  var clues = Set<Text>()
  for member in examined(family.members) {
    if member.login is some(login) { clues.add("same login, number {login}") }
    if member.process.group is some(group) { clues.add("same process group, {group}") }
    clues.extend(entries(member).filter(entry => not entry.starts_with("SHLVL=")))
    clues.add("started in one burst, which began with process {burst_start(family, all)}")
    for end in member.pipes else [] {
      clues.add(
        if stages(end.inode, all).is_empty() {
          "same pipe, inode {end.inode}"
        } else {
          first = first_stage(end.inode, all)
          "joined by pipes, output to input, in the pipeline of process {first}"
        }
      )
    }
  }

  clues
}

fn has_intact_environment(record: Record) -> Bool {
  record.environment is some(all) and all.all(entry => entry.has('='))
}

fn entries(record: Record) -> List<Text> {
  if has_intact_environment(record) { copy record.environment else [] } else { [] }
}

// It was examined, and if it held the clue with this phrase, that could be seen.
fn Unit.would_show(self, phrase: Str) -> Bool {
  examined(@members).any(member => match phrase.words().list() {
    ["same", "pipe,", ..] | ["joined", ..] => member.pipes is not none
    ["same", "process" | "login,", ..] | ["started", ..] => true
    else => has_intact_environment(member)
  })
}

pub fn Unit.may_hold(self, finding: Shared) -> Bool {
  @findings.has(finding) or (@is_examined() and not @would_show(finding.listed.phrase))
}

pub fn Unit.age(self) -> (Int, Int) { @members[0].age() }

// Returns the age of the oldest process that a session's origin has to be older than. That's one of
// its own, unless those just before it got their IDs after its vanished leader did.
pub fn Unit.deadline(self, machine: Machine) -> (Int, Int) { deadline_of(machine, @members[0]) }

fn deadline_of(machine: Machine, member: Record) -> (Int, Int) {
  id = member.process.session else return member.age()
  var deadline = member.age()
  for record in reverse oldest_first(machine).filter(record => record.age() < member.age()) {
    turn = (record.process.pid - id).floor_mod(32_768)
    if not (0 < turn < (member.process.pid - id).floor_mod(32_768)) { break }
    deadline = record.age()
  }

  deadline
}

// Logins are numbered in rising order, and a session is from the earliest that it holds.
pub fn Unit.login(self) -> u32? { examined(@members).filter_map(member => member.login).min() }

fn Unit.is_examined(self) -> Bool { not examined(@members).is_empty() }

fn burst_start(family: Unit, all: [Unit]) -> Text {
  head = family.members[0]
  earlier = all.first_where(other => {
    other.is_examined()
      and other.age() < family.age()
      and head.process.started - other.members[0].process.started <= 100
  })

  if earlier is some(other) { burst_start(other, all) } else { family.label }
}

fn Unit.descriptors(self, inode: u64) -> List<Int> {
  ends = examined(@members).flat_map(member => copy member.pipes else [])
  ends.filter(end => end.inode == inode).map(end => end.descriptor)
}

// Returns the two families that a pipe joins, if one's output is the other's input and nobody else
// has it.
fn stages(inode: u64, all: [Unit]) -> List<Text> {
  [a, b] = all.filter(family => not family.descriptors(inode).is_empty()) else return []
  is_feed = [(a, b), (b, a)].any(((writer, reader)) => {
    writer.descriptors(inode).has(1) and reader.descriptors(inode).has(0)
  })

  if is_feed { [a.label, b.label] } else { [] }
}

fn Record.standard_pipes(self) -> List<u64> {
  (@pipes else []).filter(end => end.descriptor <= 1).map(end => end.inode)
}

// Follows a pipe both ways, into each process that has it as input or output and out of its other
// side. Returns the oldest process that's reached.
fn first_stage(inode: u64, all: [Unit]) -> Text {
  records = examined(all.flat_map(family => family.members)).sorted_by(record => record.age())
  var pipes = Set.of([inode])
  loop {
    reached = records.filter(record => record.standard_pipes().any(pipe => pipes.has(pipe)))
    further = reached
      .flat_map(record => record.standard_pipes())
      .filter(pipe => not pipes.has(pipe) and not stages(pipe, all).is_empty())
    if further.is_empty() { return reached[0].label() }
    pipes.extend(further)
  }
}

fn weighed(machine: Machine, take units: List<Unit>, population: Str) -> List<Unit> {
  all_clues = Set.of(units.flat_map(unit => unit.clues.keys())).keys()
  for holding, clues in all_clues.group_by(clue => units.map(unit => unit.clues.has(clue))) {
    holders = holding.count(holds => holds)
    variables = clues.filter(clue => clue.has('='))
    var phrases = clues.filter(clue => not clue.has('='))
    if not variables.is_empty() { phrases.push(variables_phrase(machine, variables)) }
    for phrase in phrases {
      among = units.count(unit => unit.would_show(phrase))
      exact_rarity = 2.0 * (F64(among) / F64(holders)).log2()
      rarity = (exact_rarity + 1e-9).floor().to_int() else panic("no holders")
      worth = points(phrase, rarity, variables.size)
      for at, edit unit in units {
        if holding[at] and holders >= 2 and worth > 0 {
          listed = Listed { points: worth, phrase, holders, among, population }
          unit.findings.push(Shared { listed, holding })
        }
      }
    }
  }

  units
}

fn points(phrase: Str, rarity: Int, variables: Int) -> Int {
  match phrase.words().list() {
    ["same", "process", ..] | ["joined", ..] => 60 + 4 * rarity
    ["same", "pipe," | "login,", ..] => 30 + 4 * rarity
    ["same", ..] => 4 * rarity * min(variables, 3)
    else => rarity
  }
}

// PWD and TMUX are the only well-known names among the generated clues.
fn variables_phrase(machine: Machine, variables: [Text]) -> Text {
  var names = List<Text>()
  for name in ["PWD", "TMUX"] {
    names.append(variables.filter(entry => entry.starts_with("{name}=")).map(_ => "${name}"))
  }

  var left =
    variables.filter(entry => not entry.starts_with("PWD=") and not entry.starts_with("TMUX="))
  var places = List<(Int, Int)>()
  for record in examined(oldest_first(machine)) {
    for at, entry in entries(record) {
      if left.has(entry) { places.push((record.process.pid, at + 1)) }
      left.retain(other => other != entry)
    }
  }

  names.append(places.sorted().map(((pid, position)) => "${pid}:{position}"))
  more = if names.size > 5 { " and {names.size - 5} more" } else { "" }
  "same {names.first_items(5).join(", ")}{more}"
}
