// Finds the sessions that a session is most like, if it has no origin or a weaker one from clues.
//
// A clue draws no link if its other holder has a better match, or is too young to be an origin. The
// user is still told of it, since the two may have come from one launch after all.
import ./census { Census }
import ./launchers { Candidate, strongest }
import ./scale { Scale, Tally, in_both }
import ./tree { Match, NodeId, Tree }

// `logins` has each login's sessions, oldest first. The tree must have all of its links by now.
pub fn add_closest(edit tree: Tree, census: Census, logins: [List<Candidate>], scale: Scale) {
  claim tree.nodes == old tree.nodes and tree.links == old tree.links

  downward = tree.downward()
  link_points = weighed_links(tree)
  for sessions in logins {
    for session in sessions {
      if not session.is_adrift { continue }

      // Most sessions hold nothing that could beat their link, and needn't be compared with each.
      to_beat = link_points.get(session.node) else 0
      if scale.support(session.profile, session.profile) <= to_beat { continue }

      // allow(slow-guard): it checks one node
      is_own = downward.reached([session.node])
      for at in closest(session, sessions, is_own, to_beat, scale) {
        other = sessions[at]
        oldest = census.processes[tree.eldest(other.node)]
        tally = Tally.new(scale.explain(in_both(session.profile, other.profile)))
        tree.add_match(session.node, Match { oldest, tally })
      }
    }
  }
}

// Returns the points of each node's link, if clues made it between sessions. Tied ones are equal.
fn weighed_links(tree: Tree) -> Map<NodeId, Int> {
  Map.of_pairs(tree.links.filter_map(link => {
    :inferred(:between_sessions(tally)) = link.basis else return none
    (link.child, tally.points)
  }))
}

// Returns the positions of the sessions that share the most points with this one, if that's more
// than 0 and than `to_beat`. `is_own` flags its own node, and those below it.
fn closest(
  session: Candidate,
  sessions: [Candidate],
  is_own: [Bool],
  to_beat: Int,
  scale: Scale,
) -> List<Size> {
  claim every at, other in sessions {
    spec points = scale.support(session.profile, other.profile)
    result.has(at)
      == (not is_own[other.node] and points > max(to_beat, 0) and every rival in sessions {
        is_own[rival.node] or scale.support(session.profile, rival.profile) <= points
      })
  }

  strongest(sessions.map(other => {
    points = scale.support(session.profile, other.profile)
    if is_own[other.node] or points <= to_beat { 0 } else { points }
  }))
}
