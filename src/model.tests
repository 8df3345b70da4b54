// A slow, plain model of the whole report, and a direct check that no tied origin is dropped.
import ./facts { Shared, Unit }
import ./machines { Machine, Recipe }
import ./pages { DrawnLink, DrawnMatch, Note, Page }

// `age` is that of the oldest process at or below it, and an origin's has to be below `deadline`.
// One that isn't adrift has a known origin.
data Contender {
  label: Text,
  age: (Int, Int),
  deadline: (Int, Int),
  findings: List<Shared>,
  is_adrift: Bool,
}

// Those that may be grouped together: the families of a session, or the sessions of a login. In a
// session, whatever is left over descends from the leader.
data Contest { contenders: List<Contender>, leader: (Text, Note)? = none }

fn in_common(a: [Shared], b: [Shared]) -> List<Shared> { a.filter(finding => b.has(finding)) }

fn support(a: Contender, b: Contender) -> Int { worth(in_common(a.findings, b.findings)) }

fn worth(both: [Shared]) -> Int {
  is_timing_alone = both.all(finding => finding.listed.phrase.starts_with("started in one burst"))
  if is_timing_alone { 0 } else { both.sum(finding => finding.listed.points) }
}

fn is_linked(machine: Machine, session: Unit) -> Bool {
  machine.links.any(link => facts.linked_top(machine, link) == session.label)
}

// Only clues can give it an origin.
fn is_adrift(machine: Machine, session: Unit) -> Bool {
  not is_linked(machine, session)
    and (session.label.starts_with("vanished") or facts.is_orphan(machine, session.members[0]))
}

fn contests(machine: Machine) -> List<Contest> {
  var all = List<Contest>()
  for top, families in facts.families(machine).group_by(family => family.top) {
    id = families[0].members[0].process.session else continue
    common = families[0].findings.filter(finding => {
      families.size > 1 and families.all(family => family.findings.has(finding))
    })

    contenders = families.filter(family => family.label != top).map(family => {
      findings = family.findings.filter(finding => not families.all(one => one.may_hold(finding)))
      age = family.age()
      Contender { label: family.label, age, deadline: age, findings, is_adrift: true }
    })

    verdict = "certain: everything in session {id} descends from its leader"
    note = Note.new(verdict, common.map(finding => finding.listed))
    all.push(Contest { contenders, leader: (top, note) })
  }

  contending = facts.sessions(machine).filter(session => {
    not (is_linked(machine, session) and session.label.starts_with("vanished"))
  })

  for _, sessions in contending.group_by(session => session.login()) {
    all.push(Contest {
      contenders: sessions.map(session => Contender {
        label: session.label,
        age: session.age(),
        deadline: session.deadline(machine),
        findings: session.findings,
        is_adrift: is_adrift(machine, session),
      }),
    })
  }

  all
}

// `starts` has the wording and the time of each node's start.
type Model { starts: Map<Text, (Text, Int)> = Map(), links: List<DrawnLink> = [] }

fn Model.link(edit self, origin: Contender, child: Contender) {
  findings = in_common(origin.findings, child.findings).map(finding => finding.listed)
  note = Note.new(pages.verdict(support(origin, child)), findings)
  @links.push(DrawnLink { origin: origin.label, child: child.label, note })
}

// Compares every pair afresh in each round. Returns those that are still adrift at the end.
fn Model.settle(edit self, contenders: [Contender]) -> List<Contender> {
  var open = copy contenders

  // Two have the same color once a chain of launchers connects them.
  var colors = Map.of(contenders, contender => (contender.age, contender.label))
  loop {
    var pairs = List<(Contender, Contender)>()
    for child in open.filter(contender => contender.is_adrift) {
      for other in open {
        is_possible = if other.is_adrift {
          colors[other.age] != colors[child.age]
        } else {
          other.age < child.deadline
        }

        if is_possible and support(child, other) > 0 { pairs.push((child, other)) }
      }
    }

    best = pairs.map(((child, other)) => support(child, other)).max() else break
    pairs.retain(((child, other)) => support(child, other) == best)

    var launchers = List<Contender>(), placed = Set.of(pairs.map(((child, _)) => child.label))
    for (child, other) in pairs {
      findings = in_common(child.findings, other.findings)
      if not other.is_adrift or launchers.any(launcher => launcher.findings == findings) {
        continue
      }

      children = open.filter(one => one.is_adrift and in_common(findings, one.findings) == findings)
      age = children.map(one => one.age).sorted()[0]
      launcher = Contender {
        label: "vanished launcher {@starts.size}",
        age,
        deadline: children.map(one => one.deadline).sorted()[0],
        findings,
        is_adrift: true,
      }

      @starts[launcher.label] = ("started by", age.0)
      for one in children { @link(launcher, one) }

      joined = children.map(one => colors[one.age])
      for _, edit color in colors {
        if joined.has(color) { color = joined[0] }
      }

      launchers.push(launcher)
    }

    for (child, other) in pairs {
      is_through_launcher = launchers.any(launcher => {
        launcher.findings == in_common(child.findings, other.findings)
          and other.age < launcher.deadline
      })

      if not other.is_adrift and not is_through_launcher { @link(other, child) }
    }

    open = open.filter(contender => not placed.has(contender.label)) + launchers
  }

  open.filter(contender => contender.is_adrift)
}

// Tries a session against every other. It knows nothing of why a clue drew no link.
fn closest_matches(session: Unit, sessions: [Unit], page: Page) -> List<DrawnMatch> {
  var rivals = sessions
    .filter(other => other != session and other.login() == session.login())
    .filter(other => not page.ancestors(other.label).has(session.label))
    .sorted_by(other => other.age())
    .map(other => (other.members[0].process, in_common(session.findings, other.findings)))
  best = rivals.map(((_, both)) => worth(both)).max() else 0
  rivals.retain(((_, both)) => worth(both) == best and best > 0)
  rivals.map(((oldest, both)) => DrawnMatch {
    name: pages.match_name(oldest),
    note: Note.new(pages.verdict(best), both.map(finding => finding.listed)),
    same_as: rivals.find_where(((_, other)) => other == both),
  })
}

fn modeled(machine: Machine) -> Page {
  var model = Model {}
  for record in machine.records {
    label = "{record.process.pid}"
    verb = if facts.is_orphan(machine, record) { "orphan, started" } else { "started" }
    model.starts[label] = (verb, record.process.started)
    if facts.real_parent(machine, record) is some(parent) {
      model.links.push(DrawnLink { origin: "{parent.process.pid}", child: label, note: none })
    }
  }

  sessions = facts.sessions(machine)
  for session in sessions {
    if session.label.starts_with("vanished") {
      model.starts[session.label] = ("started by", session.age().0)
    }
  }

  for link in machine.links {
    child = facts.linked_top(machine, link)
    model.links.push(DrawnLink { origin: "{link.origin}", child, note: pages.stated_note })
  }

  for contest in contests(machine) {
    left_over = model.settle(contest.contenders)
    (origin, note) = contest.leader else continue
    for child in left_over {
      model.links.push(DrawnLink { origin, child: child.label, note })
    }
  }

  var page = Page { links: model.links }
  for label, (verb, started) in model.starts {
    page.captions[label] = pages.caption(verb, started, origins: page.links_to(label).size)
  }

  for session in sessions.filter(session => is_adrift(machine, session)) {
    matches = closest_matches(session, sessions, page)
    (_, points) = weighed_origins(page, session.label)
    if matches.any(found => found.note.total() > points) { page.matches[session.label] = matches }
  }

  page
}

test "the report agrees with a plain model" (recipe: Recipe) {
  for machine in recipe.machines() {
    expect machine.page().outline() == modeled(machine).outline()
  }
}

// Returns the weighed origins that a node is drawn under, and their points, which are 0 if it has
// none.
fn weighed_origins(page: Page, child: Str) -> (List<Text>, Int) {
  links = page.links_to(child).filter(link => link.note?.verdict.ends_with("points") else false)
  (links.map(link => link.origin), links.first()?.note?.total() else 0)
}

// This knows nothing of the rounds in which groups are formed, so it can't share a slip in them.
test "whatever is as well supported as an origin that's shown is shown too" (recipe: Recipe) {
  for machine in recipe.machines() {
    page = machine.page()
    for contest in contests(machine) {
      for child in contest.contenders.filter(contender => contender.is_adrift) {
        (origins, points) = weighed_origins(page, child.label)
        for other in contest.contenders {
          if other == child or support(child, other) < max(points, 1) { continue }

          if other.is_adrift {
            // They have a launcher in common, unless the other has a better match elsewhere.
            (its_origins, its_points) = weighed_origins(page, other.label)
            expect its_points > support(child, other)
              or origins.any(origin => its_origins.has(origin))
          } else if other.age < child.deadline {
            expect page.ancestors(child.label).has(other.label)
          }
        }
      }
    }
  }
}

// This doesn't ask why a clue drew no link, or how matches are chosen.
test "no session shares more with another than is shown on its own line" (recipe: Recipe) {
  for machine in recipe.machines() {
    (page, sessions) = (machine.page(), facts.sessions(machine))
    for session in sessions.filter(session => is_adrift(machine, session)) {
      notes = page.links_to(session.label).filter_map(link => link.note)
        + (page.matches.get(session.label) else []).map(found => found.note)
      shown = notes.map(note => note.total()).max() else 0
      for other in sessions.filter(other => other != session and other.login() == session.login()) {
        expect worth(in_common(session.findings, other.findings)) <= shown
          or page.ancestors(other.label).has(session.label)
      }
    }
  }
}
