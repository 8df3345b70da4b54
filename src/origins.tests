import ./samples { child, daemon }
import ./tree { Link }

test "only a real parent is linked" {
  tree = reconstruct(Census.new([daemon(1), daemon(10), child(11, of: daemon(10))], []))
  expect tree.links == [Link { origin: 1, child: 2 }]
  expect tree.nodes[1] is :orphan(_) and tree.nodes[2] is :running(_)
}
