// Tries the rules in NOTES.md on generated machines, from the processes to the printed text.
import ./facts { Unit }
import ./pages { DrawnLink, DrawnMatch, Page }
import ./wording
import ./machines { Machine, Recipe, account, requests }
import ./process { Process }
import ./tree { Link, NodeId, Tree }

// Returns the running processes at or below a node. A cycle would keep this from ending.
fn below(tree: Tree, id: NodeId) -> List<Process> {
  var found = List<Process>()
  if tree.nodes[id] is :running(process) | :orphan(process) { found.push(process) }
  for link in tree.links {
    if link.origin == id { found.append(below(tree, link.child)) }
  }

  found
}

test "no descendant started before its ancestor" (recipe: Recipe) {
  for machine in recipe.machines() {
    tree = machine.tree()
    for id, node in tree.nodes {
      expect below(tree, id).all(process => process.started >= node.started())
    }
  }
}

test "every process and every link is drawn, each link in its own way" (recipe: Recipe) {
  for machine in recipe.machines() {
    text = machine.drawn(machine.pids())
    links = machine.tree().links
    expect machine.pids().all(pid => text.contains("{pid} \"p\""))

    // The legend has one more of each.
    expect text.count("── ") == links.count(link => link.basis is :observed) + 1
    expect text.count("╌[") == links.count(link => link.basis is :inferred(_)) + 1
  }
}

// Returns what a page should hold if all of the tree is drawn.
fn page_of(tree: Tree) -> Page {
  var page = Page {}, labels = List<Text>()
  for id, node in tree.nodes {
    (label, verb) = match node {
      :running(process) => ("{process.pid}", "started")
      :orphan(process) => ("{process.pid}", "orphan, started")
      :vanished(placeholder) => match placeholder.role {
        :session_leader(session) => ("vanished leader of session {session}", "started by")
        :launcher => ("vanished launcher {id}", "started by")
      }
    }

    origins = tree.links.count(link => link.child == id)
    page.captions[label] = pages.caption(verb, node.started(), origins)
    labels.push(label)
  }

  for Link { origin, child, basis } in tree.links {
    note = if basis is :inferred(evidence) {
      pages.read_note(wording.evidence(evidence))
    } else {
      none
    }

    page.links.push(DrawnLink { origin: labels[origin], child: labels[child], note })
  }

  for top, matches in tree.matches {
    page.matches[labels[top]] = matches.map(found => DrawnMatch {
      name: pages.match_name(found.oldest),
      note: pages.read_note(wording.weighed(found.tally)),
      same_as: matches.find_where(other => other.tally == found.tally),
    })
  }

  page
}

test "each line hangs under its own origin, and its number leads to its evidence" (recipe: Recipe) {
  for machine in recipe.machines() {
    whole = page_of(machine.tree())
    for wanted in requests(machine.pids(), recipe.seed) {
      expect pages.read(machine.drawn(wanted)).outline()
        == whole.around(wanted.map(pid => "{pid}")).outline()
    }
  }
}

// Returns the time in a caption, which sorts as text.
fn start_shown(caption: Str) -> Str { caption.cut_text(" UTC").0.last_bytes(19) }

test "whichever processes are asked about, the printed text keeps rules 1 to 3" (recipe: Recipe) {
  for machine in recipe.machines() {
    for wanted in requests(machine.pids(), recipe.seed) {
      page = pages.read(machine.drawn(wanted))
      expect wanted.all(pid => page.captions.has("{pid}"))
      for label, caption in page.captions {
        for ancestor in page.ancestors(label) {
          expect ancestor != label
          expect start_shown(page.captions[ancestor]) <= start_shown(caption)
          if ancestor.to_int() is some(older) and label.to_int() is some(younger) {
            expect machine.record(older).process.started <= machine.record(younger).process.started
          }
        }
      }

      for link in page.links {
        child = link.child.to_int().map(pid => machine.record(pid).process)
        is_reported = child?.parent is some(parent) and "{parent}" == link.origin
        is_orphan = page.captions[link.child].starts_with("orphan")
        expect (link.note is none) == (is_reported and not is_orphan)
      }
    }
  }
}

// Returns none for a launcher, which stands for no process in particular.
fn place_in_history(machine: Machine, label: Str) -> Int? {
  pid = try label.trim_prefix("vanished leader of session ").to_int()
  try machine.births.find_where(process => process.pid == pid)
}

test "an ancestor really started first, even if it or its descendant has exited" (recipe: Recipe) {
  for machine in recipe.machines() {
    page = machine.page()
    for label, _ in page.captions {
      descendant = place_in_history(machine, label) else continue
      for ancestor in page.ancestors(label) {
        if place_in_history(machine, ancestor) is some(place) { expect place < descendant }
      }
    }
  }
}

test "a process hangs from its real parent if that's running, or is an orphan" (recipe: Recipe) {
  for machine in recipe.machines() {
    page = machine.page()
    for birth in machine.births.filter(process => machine.pids().has(process.pid)) {
      (label, some(parent)) = ("{birth.pid}", birth.parent) else continue
      if parent != 1 and machine.pids().has(parent) {
        expect page.links_to(label) == [DrawnLink { origin: "{parent}", child: label, note: none }]
      } else {
        expect page.captions[label].starts_with("orphan")
      }
    }
  }
}

test "a node only has several origins if they have the same support" (recipe: Recipe) {
  for machine in recipe.machines() {
    for _, links in machine.tree().links.group_by(link => link.child) {
      if links.size == 1 { continue }

      totals = links.map(link => {
        :inferred(:within_session(tally) | :between_sessions(tally)) = link.basis else {
          panic("only weighed links can tie")
        }

        tally.findings.sum(finding => finding.points)
      })

      expect Set.of(totals).size == 1
    }
  }
}

// Returns the families or sessions that a label stands for. For a launcher, they're those below it.
fn units_at(label: Str, page: Page, units: [Unit]) -> List<Unit> {
  if label.starts_with("vanished launcher") {
    return page.links
      .filter(link => link.origin == label)
      .flat_map(link => units_at(link.child, page, units))
  }

  found = units.filter(unit => unit.label == label)
  expect found.size == 1
  found
}

test "all that's listed for a link is true of both its ends, with its counts" (recipe: Recipe) {
  for machine in recipe.machines() {
    (page, families, sessions) = (machine.page(), facts.families(machine), facts.sessions(machine))
    for link in page.links {
      note = link.note else continue
      var ends = List<Unit>()
      if note == pages.stated_note {
        expect machine.links.any(given => {
          link.origin == "{given.origin}" and link.child == facts.linked_top(machine, given)
        })
      } else if note.verdict.starts_with("certain") {
        ends = families.filter(family => family.top == link.origin)
        expect units_at(link.child, page, families).all(family => ends.has(family))

        id = ends[0].members[0].process.session else panic("its session has no ID")
        expect note.verdict == "certain: everything in session {id} descends from its leader"
      } else {
        units = if note.findings[0].population == "families" { families } else { sessions }
        ends = units_at(link.origin, page, units) + units_at(link.child, page, units)
        expect note.findings.any(finding => not finding.phrase.starts_with("started in one burst"))
        expect note.verdict == pages.verdict(note.total())
      }

      for finding in note.findings {
        expect Set.of(ends.map(end => end.label)).size >= 2
        expect ends[0].findings.any(shared => {
          shared.listed == finding and ends.all(end => end.findings.has(shared))
        })
      }
    }
  }
}

test "the values in an environment leave no mark on what's printed" (recipe: Recipe) {
  others = recipe.machines(secret: "ANOTHER_SECRET")
  for at, machine in recipe.machines(secret: "hunter2") {
    text = machine.drawn(machine.pids())
    expect not text.contains("hunter2")
    expect text == others[at].drawn(machine.pids())
  }
}

// Gives a variable to each process that's wanted, if its environment can be read.
fn with_export(take machine: Machine, is_wanted: fn(Process) -> Bool) -> Machine {
  for edit record in machine.records {
    if is_wanted(record.process) and edit record.environment is some(entries) {
      entries.push("EXTRA=1")
    }
  }

  machine
}

test "a variable that nobody is seen to lack leaves no mark on what's printed" (recipe: Recipe) {
  for machine in recipe.machines() {
    expect with_export(machine, _ => true).page().outline() == machine.page().outline()
  }
}

// Lists the links within sessions that rest on weighed clues.
fn weighed_in_sessions(machine: Machine) -> List<Int> {
  notes = machine.page().links.filter_map(link => link.note)
  notes
    .filter(note => note.verdict.ends_with("points") and note.findings[0].population == "families")
    .map(note => note.total())
    .sorted()
}

test "a variable that's all over one session doesn't group its families" (recipe: Recipe) {
  for generated in recipe.machines() {
    var machine = copy generated
    for edit record in machine.records { record.process.user = account }
    for _, families in facts.families(machine).group_by(family => family.top) {
      pids = families.flat_map(family => family.members).map(member => member.process.pid)
      exported = with_export(machine, process => pids.has(process.pid))
      expect weighed_in_sessions(exported) == weighed_in_sessions(machine)
    }
  }
}

test "the order of /proc's listing doesn't matter" (recipe: Recipe) {
  for machine in recipe.machines() {
    pids = machine.pids()
    expect Machine { ..machine, records: machine.records.reversed() }.drawn(pids)
      == machine.drawn(pids)
  }
}

test "a linked session has its stated origin, and no other" (recipe: Recipe) {
  for machine in recipe.linked() {
    page = machine.page()
    for link in machine.links {
      (origin, child) = ("{link.origin}", facts.linked_top(machine, link))
      expect page.links_to(child) == [DrawnLink { origin, child, note: pages.stated_note }]
      expect page.ancestors("{link.orphan}").has(origin) and not page.matches.has(child)
    }
  }
}
