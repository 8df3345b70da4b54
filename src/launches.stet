// Cuts the tree into launches, which are the groups of processes that can be stopped together.
// They're what --launches lists, and what --ids chooses from.
import graph { UnionFind }
import ./tree { Basis, Link, NodeId, Tree }

// A link between sessions is cut if it has fewer points than this.
pub type Threshold = Int where it >= 1

// Only a link that clues make between sessions goes by its points. One inside a session counts as
// certain.
pub type LinkKind = weighed(points: Int) | stated | certain | observed

// `top` is an orphan or a placeholder that's left with no origin, or else a running process that
// isn't in the launch.
pub data Launch {
  top: NodeId,
  processes: List<NodeId>,  // oldest first
  weakest: LinkKind?,       // none if it has no links
  cut_points: Int?,         // those of the link from the top's origin, if that was cut
}

fn kind_of(basis: Basis) -> LinkKind {
  match basis {
    :inferred(:between_sessions(tally)) => :weighed(tally.points)
    :inferred(:stated) => :stated
    :inferred(:same_session(_, _) | :within_session(_)) => :certain
    :observed => :observed
  }
}

// The weakest sorts first.
fn LinkKind.rank(self) -> (Int, Int) {
  match self {
    :weighed(points) => (0, points)
    :stated => (1, 0)
    :certain => (2, 0)
    :observed => (3, 0)
  }
}

// Returns the points of a link that's cut, and none for one that's kept.
fn LinkKind.points_if_cut(self, at_least: Threshold) -> Int? {
  if self is :weighed(points) and points < at_least { points } else { none }
}

// A link that wasn't cut.
data Branch { child: NodeId, kind: LinkKind }

// Returns all of the tree's launches, in the order in which they're listed.
pub fn cut(tree: Tree, at_least: Threshold) -> List<Launch> {
  // No threshold leaves a session with a stated origin at the top of a launch.
  claim every launch in result { may_be_top(tree, launch.top) }

  // A launch that reaches a node goes on by its `onward` branches, but not by its `separate` ones.
  var onward = List.filled(tree.nodes.size, List<Branch>())
  var separate = Map<NodeId, List<Branch>>()
  var placed = Set<NodeId>(), cut_points = Map<NodeId, Int>()
  for done, Link { origin, child, basis } in tree.links {
    invariant every top, _ in separate { may_be_top(tree, top) }
    invariant every link in tree.links[..done] {
      if link.basis is :inferred(:stated) { placed.has(link.child) }
    }

    branch = Branch { child, kind: kind_of(basis) }
    if branch.kind.points_if_cut(at_least) is some(points) {
      cut_points[child] = points
      continue
    }

    placed.add(child)
    if tree.nodes[origin] is :running(_) and basis is :inferred(_) {
      separate.get_or_insert(origin, []).push(branch)
    } else {
      onward[origin].push(branch)
    }
  }

  var found = separate.map((top, branches) => follow(tree, top, branches, onward))
  for top, node in tree.nodes {
    invariant every launch in found { may_be_top(tree, launch.top) }

    if node is :running(_) or placed.has(top) { continue }
    found.push(Launch { ..follow(tree, top, onward[top], onward), cut_points: cut_points.get(top) })
  }

  found.retain(launch => not launch.processes.is_empty())
  found.sorted_by(
    launch => (launch.processes[..], tree.nodes[launch.top] is :running(_), launch.top)
  )
}

spec fn may_be_top(tree: Tree, id: NodeId) -> Bool {
  tree.nodes.get(id) is some(:running(_)) or every link in tree.links {
    if link.basis is :inferred(:stated) { link.child != id }
  }
}

// Returns the launch that begins with these branches. Its time goes by its own size and not the
// tree's, since ties can make far more launches than there are processes.
fn follow(tree: Tree, top: NodeId, first: [Branch], onward: [List<Branch>]) -> Launch {
  claim result.top == top

  var branches = copy first, reached = Set<NodeId>(), at = 0
  if tree.nodes[top] is :orphan(_) { reached.add(top) }
  while at < branches.size {
    child = branches[at].child
    if reached.add(child) { branches.extend(onward[child]) }
    at += 1
  }

  Launch {
    top,
    processes: reached.keys().filter(id => tree.nodes[id] is not :vanished(_)).sorted(),
    weakest: branches.map(branch => branch.kind).min_by(kind => kind.rank()),
    cut_points: none,
  }
}

// Flags these nodes and all that hang from them by links that aren't cut, in any launch.
pub fn at_or_below(tree: Tree, tops: [NodeId], at_least: Threshold) -> List<Bool> {
  uncut = tree.downward_by(link => kind_of(link.basis).points_if_cut(at_least) is none)

  // allow(slow-guard): it's checked once in a run
  uncut.reached(tops.map(top => Int(top)))
}

// Returns the positions of the launches that each process is in, in rising order. A process that's
// in none has no entry.
pub fn homes_in(launches: [Launch]) -> Map<NodeId, Set<Size>> {
  claim every id: NodeId, at: Size {
    is_home(result, id, at) == (at < launches.size and launches[at].processes.has(id))
  }

  claim every _, found in result { not found.is_empty() }

  var positions = Map<NodeId, Set<Size>>()
  for at, launch in launches {
    invariant every id: NodeId, other: Size {
      is_home(positions, id, other) == (other < at and launches[other].processes.has(id))
    }

    for done, member in launch.processes {
      invariant every id: NodeId, other: Size {
        is_home(positions, id, other)
          == if other == at {
            launch.processes[..done].has(id)
          } else {
            other < at and launches[other].processes.has(id)
          }
      }

      positions.get_or_insert(member, Set()).add(at)
    }
  }

  positions
}

pub spec fn is_home(positions: Map<NodeId, Set<Size>>, id: NodeId, at: Size) -> Bool {
  positions.get(id) is some(found) and found.has(at)
}

// Keeps the launches that hold a wanted process, and any that's connected to those through ties.
pub fn around(launches: [Launch], wanted: [NodeId]) -> List<Launch> {
  var connected = UnionFind.new()
  for launch in launches {
    for id in launch.processes { _ = connected.union(launch.processes[0], id) }
  }

  roots = Set.of(wanted.map(id => connected.find(id)))
  launches.filter(launch => roots.has(connected.find(launch.processes[0])))
}
