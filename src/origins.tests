import ./process { Pid, Process }
import ./samples { child, daemon, orphan }

// Writes a process as its ID, and a placeholder as its children in brackets, after "S" and the
// session's ID if it led one.
fn label(tree: Tree, id: NodeId) -> Text {
  match tree.nodes[id] {
    :running(process) | :orphan(process) => "{process.pid}"
    :vanished(placeholder) => {
      children = tree.links.filter(link => link.origin == id).map(link => label(tree, link.child))
      prefix = match placeholder.role {
        :session_leader(session) => "S{session}"
      }

      "{prefix}[{children.sorted().join(" ")}]"
    }
  }
}

// Lists the placeholders that have no origin, and the links from running processes, with ">" for an
// observed one and "~" for an inferred one.
fn shape(processes: [Process]) -> Text {
  tree = reconstruct(Census.new(processes, []))
  var parts = List<Text>()
  for id, node in tree.nodes {
    if node is :vanished(_) and not tree.links.any(link => link.child == id) {
      parts.push(label(tree, id))
    }
  }

  for link in tree.links {
    if tree.nodes[link.origin] is :vanished(_) { continue }
    sign = if link.basis is :observed { ">" } else { "~" }
    parts.push("{label(tree, link.origin)}{sign}{label(tree, link.child)}")
  }

  parts.sorted().join(", ")
}

test "only a real parent is linked" {
  expect shape([daemon(1), daemon(10), child(11, of: daemon(10))]) == "10>11"
}

test "a session's orphans descend from its leader, whether or not that's still running" {
  orphans: List<Process> = [orphan(11, session: 10), orphan(12, session: 10)]
  expect shape(orphans) == "S10[11 12]"
  expect shape(orphans + [daemon(10)]) == "10~11, 10~12"
}

test "a process that started later isn't taken for the session's leader" {
  expect shape([orphan(11, session: 20), daemon(20)]) == "S20[11 20]"
}

test "sessions from outside the namespace aren't taken to be the same one" {
  pids: List<Pid> = [11, 12]
  expect shape(pids.map(pid => Process { ..daemon(pid), session: none, group: none })) == ""
}
