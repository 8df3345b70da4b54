// The family tree. Only this module can change one, and no change can break its claims.
import ./process { Process, Ticks }

// A position in `Tree.nodes`.
pub type NodeId = Size

pub type Node = running(Process) | orphan(Process)

pub data Link { origin: NodeId, child: NodeId }

pub type Tree { pub readonly nodes: List<Node> = [], pub readonly links: List<Link> = [] }
  claim every link in @links { link.origin < @nodes.size and link.child < @nodes.size }
  claim every link in @links { precedes(@nodes, link.origin, link.child) }

pub fn Node.started(self) -> Ticks {
  match self {
    :running(process) | :orphan(process) => process.started
  }
}

// A strict order on the nodes, which every link follows. Start times are too coarse to be one.
fn precedes(nodes: [Node], a: NodeId, b: NodeId) -> Bool {
  (nodes[a].started(), a) < (nodes[b].started(), b)
}

pub fn Tree.new() -> Tree { Tree {} }

// Of two processes with the same start time, the one that's added first counts as the older.
pub fn Tree.add_process(edit self, take process: Process, is_orphan: Bool) {
  @nodes.push(if is_orphan { :orphan(process) } else { :running(process) })
}

pub fn Tree.is_older(self, a: NodeId, than: NodeId) -> Bool { precedes(@nodes, a, than) }

// Records that the kernel reports `parent` as the parent of `child`.
pub fn Tree.observe(edit self, parent: NodeId, child: NodeId) {
  require @is_older(parent, than: child)

  @links.push(Link { origin: parent, child })
}
