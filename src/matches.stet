// Finds what's left over for a session that has no origin: the sessions that it's most like.
//
// A clue draws no link if its other holder has a better match, or is too young to be an origin. The
// user is still told of it, since the two may have come from one launch after all.
import ./census { Census }
import ./launches { Candidate, strongest }
import ./scale { Scale, in_both }
import ./tree { Match, Tree }

// `logins` has each login's sessions, oldest first. The tree must have all of its links by now.
pub fn add_closest(edit tree: Tree, census: Census, logins: [List<Candidate>], scale: Scale) {
  claim tree.nodes == old tree.nodes and tree.links == old tree.links

  downward = tree.downward()
  placed = Set.of(tree.links.map(link => link.child))
  for sessions in logins {
    for session in sessions {
      if not session.is_adrift or placed.has(session.node) { continue }

      // Most strangers share nothing with anyone, and needn't be compared with each.
      if scale.support(session.profile, session.profile) == 0 { continue }

      // allow(slow-guard): it checks one node
      is_own = downward.reached([session.node])
      for at in closest(session, sessions, is_own, scale) {
        other = sessions[at]
        oldest = census.processes[tree.eldest(other.node)]
        findings = scale.explain(in_both(session.profile, other.profile))
        tree.add_match(session.node, Match { oldest, evidence: :shared(findings) })
      }
    }
  }
}

// Returns the positions of the sessions that share the most points with this one, unless that's 0.
// `is_own` flags its own node, and those below it.
fn closest(session: Candidate, sessions: [Candidate], is_own: [Bool], scale: Scale) -> List<Size> {
  claim every at, other in sessions {
    spec points = scale.support(session.profile, other.profile)
    result.has(at)
      == (not is_own[other.node] and points > 0 and every rival in sessions {
        is_own[rival.node] or scale.support(session.profile, rival.profile) <= points
      })
  }

  strongest(sessions.map(other => {
    if is_own[other.node] { 0 } else { scale.support(session.profile, other.profile) }
  }))
}
