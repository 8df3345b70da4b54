// The family tree. Only this module can change one, and no change can break its claims.
import graph { Graph }
import ./process { Pid, Process, Ticks }
import ./scale { Finding, Tally }

// A position in `Tree.nodes`.
pub type NodeId = Size

pub type Node = running(Process) | orphan(Process) | vanished(Placeholder)

// An ancestor that has exited. It started before `eldest`, the oldest process below it.
pub data Placeholder { role: Role, eldest: NodeId, started_by: Ticks }

pub type Role = session_leader(Pid) | launcher

pub data Link { origin: NodeId, child: NodeId, basis: Basis }

// An inferred link may skip generations that left no trace.
pub type Basis = observed | inferred(Evidence)

pub type Evidence =
  | same_session(Pid, also: List<Finding>)  // with what else the whole session has in common
  | within_session(Tally)                   // the clues that group some of a session's families
  | between_sessions(Tally)
  | stated  // by the user, with --link

// A session that has clues in common with another, but no link for them. `oldest` is its oldest
// process.
pub data Match { oldest: Process, tally: Tally }

pub type Tree {
  pub readonly nodes: List<Node> = [],
  pub readonly links: List<Link> = [],
  // The closest matches of the sessions that have no origin or a weaker one, by the top of each.
  pub readonly matches: Map<NodeId, List<Match>> = Map(),
}
  claim every link in @links { link.origin < @nodes.size and link.child < @nodes.size }
  claim every link in @links { precedes(@nodes, link.origin, link.child) }
  // A link is only called observed if the kernel reported it.
  claim every link in @links {
    if link.basis is :observed { is_reported_parent(@nodes[link.origin], @nodes[link.child]) }
  }

fn is_reported_parent(parent: Node, child: Node) -> Bool {
  parent is :running(older) | :orphan(older)
    and child is :running(younger)
    and younger.parent == older.pid
}

// Each node in `line` is an origin of the next.
pub spec fn Tree.is_lineage(self, line: [NodeId]) -> Bool {
  every at in 1..line.size {
    any link in @links { link.origin == line[at - 1] and link.child == line[at] }
  }
}

// However distant an ancestor is, it didn't start after its descendant, and isn't that descendant.
pub proof fn ancestors_are_older(tree: Tree, line: [NodeId]) {
  require line.size >= 2, tree.is_lineage(line)

  spec ancestor = line[0]
  spec descendant = line[line.size - 1]
  claim tree.nodes[ancestor].started() <= tree.nodes[descendant].started()
  claim ancestor != descendant

  lineage_follows_order(tree, line, line.size - 1)
}

proof fn lineage_follows_order(tree: Tree, line: [NodeId], at: Int) {
  require 1 <= at < line.size, tree.is_lineage(line)

  claim line[0] < tree.nodes.size and line[at] < tree.nodes.size
  claim precedes(tree.nodes, line[0], line[at])

  if at > 1 { lineage_follows_order(tree, line, at - 1) }
}

pub fn Node.started(self) -> Ticks {
  match self {
    :running(process) | :orphan(process) => process.started
    :vanished(placeholder) => placeholder.started_by
  }
}

fn eldest_below(nodes: [Node], id: NodeId) -> NodeId {
  if nodes[id] is :vanished(placeholder) { placeholder.eldest } else { id }
}

// A strict order on the nodes, which every link follows. Start times are too coarse to be one. A
// placeholder is added after its children, and comes just before the oldest of them.
fn precedes(nodes: [Node], a: NodeId, b: NodeId) -> Bool {
  (nodes[a].started(), eldest_below(nodes, a), b) < (nodes[b].started(), eldest_below(nodes, b), a)
}

pub fn Tree.new() -> Tree { Tree {} }

// Of two processes with the same start time, the one that's added first counts as the older.
pub fn Tree.add_process(edit self, take process: Process, is_orphan: Bool) {
  @nodes.push(if is_orphan { :orphan(process) } else { :running(process) })
}

// Returns the oldest process at or below a node.
pub fn Tree.eldest(self, id: NodeId) -> NodeId { eldest_below(@nodes, id) }

pub fn Tree.is_older(self, a: NodeId, than: NodeId) -> Bool { precedes(@nodes, a, than) }

// Returns a graph with an edge from each origin to its child.
pub fn Tree.downward(self) -> Graph { @downward_by(_ => true) }

pub fn Tree.downward_by(self, is_followed: fn(Link) -> Bool) -> Graph {
  edges = @links.filter_map(link => {
    if is_followed(link) { (Int(link.origin), Int(link.child)) } else { none }
  })

  Graph.from_edges(@nodes.size, edges) else panic("links join the tree's own nodes")
}

// Records that the kernel reports `parent` as the parent of `child`.
pub fn Tree.observe(edit self, parent: NodeId, child: NodeId) {
  require @is_older(parent, than: child), is_reported_parent(@nodes[parent], @nodes[child])

  @links.push(Link { origin: parent, child, basis: :observed })
}

pub fn Tree.infer(edit self, origin: NodeId, child: NodeId, take evidence: Evidence) {
  require @is_older(origin, than: child)

  @links.push(Link { origin, child, basis: :inferred(evidence) })
}

pub fn Tree.add_match(edit self, top: NodeId, take found: Match) {
  @matches.get_or_insert(top, []).push(found)
}

// Adds a vanished ancestor above `children`.
pub fn Tree.add_placeholder(
  edit self,
  role: Role,
  children: [NodeId],
  evidence: Evidence,
) -> NodeId {
  require not children.is_empty()

  claim result == old @nodes.size and @nodes.size == result + 1
  claim every link in @links { (old @links).has(link) or children.has(link.child) }

  var oldest = children[0]
  for child in children {
    if @is_older(child, than: oldest) { oldest = child }
  }

  id = @nodes.size
  eldest = eldest_below(@nodes, oldest)
  @nodes.push(:vanished(Placeholder { role, eldest, started_by: @nodes[oldest].started() }))
  for child in children { @infer(id, child, evidence) }
  id
}
