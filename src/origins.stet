// Works out where each process came from.
import ./census { Census, Session }
import ./tree { NodeId, Tree }

// A process has the same position in the tree's nodes as in the census.
pub fn reconstruct(census: Census) -> Tree {
  var tree = observed_tree(census)
  for session in census.sessions() { _ = join_session(edit tree, census, session) }
  tree
}

fn observed_tree(census: Census) -> Tree {
  var tree = Tree.new()
  for at, process in census.processes {
    parentage = census.parentage(at)
    tree.add_process(process, is_orphan: parentage is :adopted)
    if parentage is :observed(parent) { tree.observe(parent, child: at) }
  }

  tree
}

// Everything in a session descends from its leader, whose process ID is the session's. Returns the
// node at the top of the session.
fn join_session(edit tree: Tree, census: Census, session: Session) -> NodeId {
  heads = session.families.map(family => family.head)
  id = session.id else return heads[0]
  if census.processes[heads[0]].pid != id {
    return tree.add_placeholder(:session_leader(id), heads, :same_session(id, []))
  }

  for head in heads[1..] { tree.infer(heads[0], head, :same_session(id, [])) }
  heads[0]
}
