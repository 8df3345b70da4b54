// Works out where each process came from.
//
// The kernel's records come first: who is whose parent, which session each process is in, and which
// login each session came from. Then come the links that the user states. Weighed clues only fill
// in what those leave open.
import ./census { Census, Session }
import ./clues { Holdings }
import ./launchers { Candidate }
import ./matches
import ./process { Pid, Traces }
import ./scale { Profile, Scale, in_both }
import ./tree { Evidence, NodeId, Tree }

// A process has the same position in the tree's nodes as in the census. `stated` has the origins
// that the user gave, by the oldest process of each session. Each has to be older than its session.
pub fn reconstruct(
  census: Census,
  traces: Map<Pid, Traces>,
  stated: Map<NodeId, NodeId> = Map(),
) -> Tree {
  var tree = observed_tree(census), session_clues = Map<NodeId, Holdings>()
  family_clues = clues.by_family(census, traces)
  family_scale = Scale.new(family_clues, :families)
  for session in census.sessions() {
    top = join_session(edit tree, census, session, family_scale)
    if stated.get(tree.eldest(top)) is some(origin) { tree.infer(origin, top, :stated) }
    for family in session.families {
      if family_clues.get(family.head) is some(held) {
        session_clues.get_or_insert(top, Holdings {}).add_all(held)
      }
    }
  }

  join_sessions(edit tree, census, session_clues, stated)
  tree
}

fn observed_tree(census: Census) -> Tree {
  var tree = Tree.new()
  for at, process in census.processes {
    parentage = census.parentage(at)
    tree.add_process(process, is_orphan: parentage is :adopted)
    if parentage is :observed(parent) { tree.observe(parent, child: at) }
  }

  tree
}

// Everything in a session descends from its leader, whose process ID is the session's. Returns the
// node at the top of the session.
fn join_session(edit tree: Tree, census: Census, session: Session, scale: Scale) -> NodeId {
  heads = session.families.map(family => family.head)
  id = session.id else return heads[0]
  is_leader_running = census.processes[heads[0]].pid == id

  // What every family may hold could have come from the leader, so it can't tell its jobs apart.
  ignored = scale.maybe_common(heads)
  candidates = heads[if is_leader_running { 1 } else { 0 }..].map(node => {
    profile = scale.profile(node).filter(position => not ignored.has(position))
    Candidate { node, profile, is_adrift: true, first_too_young: node }
  })

  children = launchers.gather(edit tree, candidates, scale)
  common = if heads.size > 1 { common_profile(heads, scale) } else { [] }
  evidence = Evidence.same_session(id, also: scale.explain(common))
  if not is_leader_running {
    return tree.add_placeholder(:session_leader(id), children, evidence)
  }

  for child in children { tree.infer(heads[0], child, evidence) }
  heads[0]
}

fn common_profile(heads: [NodeId], scale: Scale) -> Profile {
  var common = scale.profile(heads[0])
  for head in heads { common = in_both(common, scale.profile(head)) }
  common
}

// Finds the origins of sessions, such as those that setsid or a daemon starts. Two logins are never
// one launch, however alike they look.
fn join_sessions(
  edit tree: Tree,
  census: Census,
  session_clues: Map<NodeId, Holdings>,
  stated: Map<NodeId, NodeId>,
) {
  scale = Scale.new(session_clues, :sessions)
  var by_login = Map<u32?, List<Candidate>>()
  for node, held in session_clues {
    is_adrift = tree.nodes[node] is :orphan(_) | :vanished(_) and not stated.has(tree.eldest(node))
    first_too_young = census.leader_position(tree.eldest(node))
    candidate = Candidate { node, profile: scale.profile(node), is_adrift, first_too_young }

    by_login.get_or_insert(earliest_login(held), []).push(candidate)
  }

  for _, candidates in by_login { _ = launchers.gather(edit tree, candidates, scale) }
  matches.add_closest(edit tree, census, by_login.values(), scale)
}

// A session may hold several, as cron's does. Linux numbers them in rising order.
fn earliest_login(held: Holdings) -> u32? {
  held.clues.filter_map(clue => if clue is :login(login) { login } else { none }).min()
}
