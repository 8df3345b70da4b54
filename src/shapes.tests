// Writes a tree in one line, for tests to compare.
import ./tree { NodeId, Tree }

// Writes a process as its ID, and a placeholder as its children in brackets, after "S" and the
// session's ID if it led one.
fn label(tree: Tree, id: NodeId) -> Text {
  match tree.nodes[id] {
    :running(process) | :orphan(process) => "{process.pid}"
    :vanished(placeholder) => {
      children = tree.links.filter(link => link.origin == id).map(link => label(tree, link.child))
      prefix = match placeholder.role {
        :session_leader(session) => "S{session}"
        :launcher => ""
      }

      "{prefix}[{children.sorted().join(" ")}]"
    }
  }
}

// Lists the placeholders that have no origin, and the links from running processes, with ">" for an
// observed one and "~" for an inferred one.
pub fn of(tree: Tree) -> Text {
  var parts = List<Text>()
  for id, node in tree.nodes {
    if node is :vanished(_) and not tree.links.any(link => link.child == id) {
      parts.push(label(tree, id))
    }
  }

  for link in tree.links {
    if tree.nodes[link.origin] is :vanished(_) { continue }
    sign = if link.basis is :observed { ">" } else { "~" }
    parts.push("{label(tree, link.origin)}{sign}{label(tree, link.child)}")
  }

  parts.sorted().join(", ")
}
