// Reads and checks the links that the user states with --link.
import ./census { Census, NoSuchProcess, NotAnOrphan }
import ./process { Pid }
import ./tree { NodeId }

// `origin` started the session that `orphan` is in.
pub data StatedLink { origin: Pid, orphan: Pid }

pub StatedLink is Shown {
  fn text(self) -> Text { "{@origin}:{@orphan}" }
}

pub StatedLink is FromText {
  misfit = "must be two process IDs with a colon between them"

  fn read(text: Str) -> StatedLink? {
    (origin, orphan) = text.cut(':')
    StatedLink { origin: try parse_pid(origin), orphan: try parse_pid(try orphan) }
  }
}

fn parse_pid(digits: Str) -> Pid? { Pid.of(try digits.parse_digits(10)) }

pub data LinkedTwice { pid: Pid }

pub LinkedTwice is Shown {
  fn text(self) -> LogLine { "process {@pid}'s session is linked twice" }
}

pub data TooYoung { link: StatedLink }

pub TooYoung is Shown {
  fn text(self) -> LogLine {
    "process {@link.origin} didn't start before process {@link.orphan}'s session"
  }
}

// Returns the origin of each session that's linked, by the session's oldest process.
pub fn check(census: Census, links: [StatedLink]) -> Map<NodeId, NodeId> {
  eldest_of = eldest_by_head(census)
  var origins = Map<NodeId, NodeId>(), too_young = List<StatedLink>()
  for link in links {
    origin = census.find(link.origin) else fail NoSuchProcess { pid: link.origin }
    orphan = census.find(link.orphan) else fail NoSuchProcess { pid: link.orphan }
    if census.parentage(orphan) is not :adopted { fail NotAnOrphan { pid: link.orphan } }

    eldest = eldest_of[orphan]
    first = census.processes[eldest]
    is_leader_running = first.session == first.pid
    if is_leader_running and census.parentage(eldest) is not :adopted {
      fail NotAnOrphan { pid: first.pid }
    }

    if origins.has(eldest) { fail LinkedTwice { pid: link.orphan } }
    if origin >= census.leader_position(eldest) { too_young.push(link) }
    origins[eldest] = origin
  }

  // Not even the user's word gives a process a younger ancestor, or makes a cycle.
  if too_young.first() is some(link) { fail TooYoung { link } }
  origins
}

// Returns the oldest process of each family's session, by the family's head. Every orphan is a
// head.
fn eldest_by_head(census: Census) -> Map<NodeId, NodeId> {
  Map.of_pairs(census.sessions().flat_map(session => {
    session.families.map(family => (family.head, session.families[0].head))
  }))
}
