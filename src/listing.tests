// Tries the list of launches on generated machines, at every threshold that makes a difference.
import ./facts
import ./machines { Machine, Recipe, requests }
import ./plain_launches
import ./process { Pid }

fn listed(machine: Machine, tree: Tree, at_least: Int, wanted: [Pid]) -> Text {
  nodes = wanted.map(pid => machine.node(pid))
  list(tree, launches.around(launches.cut(tree, at_least), nodes), Moment.epoch())
}

test "the list agrees with a plain model" (recipe: Recipe) {
  for machine in recipe.machines() {
    (tree, page) = (machine.tree(), machine.page())
    for at_least in plain_launches.thresholds(page) {
      launches = plain_launches.all(machine, page, at_least)
      for wanted in requests(machine.pids(), recipe.seed) {
        expect listed(machine, tree, at_least, wanted)
          == plain_launches.listed(page, launches, wanted)
      }
    }
  }
}

// Returns the headings, without their numbers, under which a process is listed.
fn headings_over(list: Str, pid: Int) -> List<Text> {
  blocks = list.split_text("\n\n").filter(block => block.contains("\n  {pid} \"p\""))
  blocks.map(block => "{block.lines()[0].cut(':').1 else panic("it has no heading")}")
}

test "each orphan asked about is listed, and nobody is listed in just some of its launches" (
  recipe: Recipe,
) {
  for machine in recipe.machines() {
    (tree, pids) = (machine.tree(), machine.pids())
    orphans = facts.orphans(machine)
    for at_least in plain_launches.thresholds(machine.page()) {
      everything = listed(machine, tree, at_least, pids)
      for wanted in requests(orphans, recipe.seed) {
        text = listed(machine, tree, at_least, wanted)
        for pid in pids {
          headings = headings_over(text, pid)
          if wanted.has(pid) { expect not headings.is_empty() }
          expect headings.is_empty() or headings == headings_over(everything, pid)
        }
      }
    }
  }
}

test "no threshold parts a linked orphan from its stated origin" (recipe: Recipe) {
  for machine in recipe.linked() {
    tree = machine.tree()
    for at_least in plain_launches.thresholds(machine.page()) + [Int.max_value()] {
      all = launches.cut(tree, at_least)
      for link in machine.links {
        (origin, orphan) = (machine.node(link.origin), machine.node(link.orphan))
        homes = all.filter(launch => launch.processes.has(orphan))
        expect not homes.is_empty()
        expect homes.all(launch => launch.top == origin or launch.processes.has(origin))
      }
    }
  }
}
