// Tries --ids on generated machines, for each orphan and at every threshold that makes a
// difference.
import ./facts
import ./machines { Machine, Recipe }
import ./plain_launches { PlainLaunch }
import ./samples { daemon }

// Returns each process of the orphan's launches, with the reason for leaving it out if there's one.
fn modeled(machine: Machine, launches: [PlainLaunch], asked: Pid) -> List<(NodeId, Reason?)> {
  its_launches = launches.filter(launch => launch.pids.has(asked))
  pids = Set.of(its_launches.flat_map(launch => launch.pids)).keys()
  pids.sorted_by(pid => plain_launches.age(machine, pid)).map(pid => {
    record = machine.record(pid)
    var reasons = List<Reason>()
    if launches.any(launch => launch.pids.has(pid) != launch.pids.has(asked)) { reasons.push(:tie) }

    if record.is_zombie() { reasons.push(:zombie) }
    if record.process.user != machine.record(asked).process.user { reasons.push(:another_account) }
    (machine.node(pid), copy reasons.first())
  })
}

// Adds each other process that hangs below one that's given.
fn with_separate(
  take listed: List<(NodeId, Reason?)>,
  processes: [Process],
  ancestors: Map<Int, Set<Text>>,
) -> List<(NodeId, Reason?)> {
  given = listed.filter(((_, reason)) => reason is none).map(((at, _)) => "{processes[at].pid}")
  for at, process in processes {
    is_below = given.any(label => ancestors[process.pid].has(label))
    if is_below and not listed.any(((other, _)) => other == at) {
      listed.push((at, :separate_launch))
    }
  }

  listed.sorted_by(((at, _)) => at)
}

test "the IDs, and the reasons for leaving some out, agree with a plain model" (recipe: Recipe) {
  for machine in recipe.with_zombies() {
    (census, tree, page) = (machine.census(), machine.tree(), machine.page())
    for at_least in plain_launches.thresholds(page) {
      plain = plain_launches.all(machine, page, at_least)
      ancestors = plain_launches.uncut_ancestors(machine, page, at_least)
      for asked in facts.orphans(machine) {
        expected = with_separate(modeled(machine, plain, asked), census.processes, ancestors)
        expect select(census, tree, machine.node(asked), at_least, []) == Selection {
          given: expected.filter(((_, reason)) => reason is none).map(((at, _)) => at),
          left_out: expected.filter_map(((at, reason)) => some((at, try reason))),
        }
      }
    }
  }
}

test "raising the threshold never adds an ID" (recipe: Recipe) {
  for machine in recipe.with_zombies() {
    (census, tree) = (machine.census(), machine.tree())
    thresholds = plain_launches.thresholds(machine.page())
    for asked in facts.orphans(machine) {
      node = machine.node(asked)
      lists = thresholds.map(at_least => select(census, tree, node, at_least, []).given)
      for at in 1..lists.size { expect lists[at].all(id => lists[at - 1].has(id)) }
    }
  }
}

// Climbs by the kernel's parents, and by the leaders and the stated origins of their sessions.
fn is_above(machine: Machine, pid: Pid, below: Pid) -> Bool {
  if pid == below { return true }
  if not machine.pids().has(below) { return false }
  Process { parent, session, .. } = machine.record(below).process
  link = machine.links.first_where(one => machine.record(one.orphan).process.session == session)
  [parent, session, link?.origin].any(
    next => next is some(up) and up != below and is_above(machine, pid, up)
  )
}

// Each process takes a turn as the shell that runs whence. Scrambled machines are left out, since
// their parents may form a cycle, which the next test has.
test "it refuses just when it would give an ancestor, and names the oldest" (recipe: Recipe) {
  for machine in recipe.machines().filter(machine => not machine.births.is_empty()) {
    (census, tree) = (machine.census(), machine.tree())
    processes = census.processes
    for shell in processes {
      whence = Process { ..shell, pid: 999, parent: shell.pid }
      ancestors = running_under(processes + [whence], machine.links, whence.pid)
      for orphan in facts.orphans(machine) {
        asked = machine.node(orphan)
        elsewhere = select(census, tree, asked, at_least: 40, [])
        pids = elsewhere.given.map(at => processes[at].pid)
        if pids.first_where(pid => is_above(machine, pid, below: shell.pid)) is some(pid) {
          expect select(census, tree, asked, at_least: 40, ancestors) fails RunningUnder { pid }
        } else {
          expect select(census, tree, asked, at_least: 40, ancestors) == elsewhere
        }
      }
    }
  }
}

// /proc can show that, if an ID goes to another process while it's read.
test "the search for what whence runs under ends even if parents form a cycle" {
  processes = [Process { ..daemon(10), parent: 20 }, Process { ..daemon(20), parent: 10 }]
  expect running_under(processes, [], 10) == [10, 20]
}
