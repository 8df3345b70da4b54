// Works out where each process came from.
import ./census { Census }
import ./tree { Tree }

// A process has the same position in the tree's nodes as in the census.
pub fn reconstruct(census: Census) -> Tree {
  var tree = Tree.new()
  for at, process in census.processes {
    parentage = census.parentage(at)
    tree.add_process(process, is_orphan: parentage is :adopted)
    if parentage is :observed(parent) { tree.observe(parent, child: at) }
  }

  tree
}
