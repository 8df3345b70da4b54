// Tries the rules in NOTES.md on generated machines, from the processes to the printed text. The
// machines needn't be consistent, since /proc changes while it's read.
import ./census { Census }
import ./clues { Clue }
import ./drawing
import ./environment { Numbering }
import ./origins
import ./process { Pid, PipeEnd, Process, Traces }
import ./tree { NodeId, Tree }

type Few = Int where 0 <= it <= 3
type SmallPid = Int where 1 <= it <= 8

data Sample {
  started: Few,
  parent: SmallPid?,
  group: SmallPid?,
  session: SmallPid?,
  has_login: Bool,
  values: [Few?; 3],
  is_split: Bool,  // It has cut its values at their commas, in place.
  pipes: [Few?; 2],
  is_examined: Bool,
}

data Machine { census: Census, traces: Map<Pid, Traces> }

// Process 1 is left out, so that its children are orphans. Each part of a value begins with
// `prefix`.
fn machine(samples: [Sample], prefix: Str = "hunter2") -> Machine {
  var processes = List<Process>(), traces = Map<Pid, Traces>(), numbering = Numbering.new()
  for at, sample in samples.first_items(12) {
    pid = Pid(at + 2)
    Sample { started, parent, group, session, .. } = sample
    processes.push(Process {
      pid,
      name: "p",
      started: started * 70,
      parent: parent else 1,
      group,
      session,
      user: 0,
    })

    var environ = "", pipes = List<PipeEnd>()
    comma = if sample.is_split { "\u{0}" } else { "," }
    for name, value in sample.values {
      if value is some(number) {
        environ.add("V{name}={prefix}={number}{comma}{prefix}{name}={number}\u{0}")
      }
    }

    for descriptor, pipe in sample.pipes {
      if pipe is some(inode) { pipes.push(PipeEnd { descriptor, inode: u64(inode) }) }
    }

    login: u32? = if sample.has_login { u32(at % 2) } else { none }
    if sample.is_examined or at % 2 == 0 {
      traces[pid] = Traces { login, variables: numbering.parse(pid, environ), pipes }
    }
  }

  Machine { census: Census.new(processes, []), traces }
}

fn Machine.tree(self) -> Tree { origins.reconstruct(@census, @traces) }

fn Machine.drawn(self) -> Text {
  drawing.draw(@tree(), List.filled_by(@census.processes.size, at => at), Moment.epoch())
}

// Returns the running processes at or below a node. A cycle would keep this from ending.
fn below(tree: Tree, id: NodeId) -> List<Process> {
  var found = List<Process>()
  if tree.nodes[id] is :running(process) | :orphan(process) { found.push(process) }
  for link in tree.links {
    if link.origin == id { found.append(below(tree, link.child)) }
  }

  found
}

test "no descendant started before its ancestor" (samples: List<Sample>) {
  tree = machine(samples).tree()
  for id, node in tree.nodes {
    expect below(tree, id).all(process => process.started >= node.started())
  }
}

test "every process and every link is drawn, each link in its own way" (samples: List<Sample>) {
  generated = machine(samples)
  text = generated.drawn()
  links = generated.tree().links
  expect generated.census.processes.all(process => text.contains("{process.pid} \"p\""))

  // The legend has one more of each.
  expect text.count("── ") == links.count(link => link.basis is :observed) + 1
  expect text.count("╌[") == links.count(link => link.basis is :inferred(_)) + 1
}

test "a node only has several origins if they have the same support" (samples: List<Sample>) {
  for _, links in machine(samples).tree().links.group_by(link => link.child) {
    if links.size == 1 { continue }

    totals = links.map(link => {
      :inferred(:shared(findings)) = link.basis else panic("only weighed links can tie")
      findings.sum(finding => finding.points)
    })

    expect Set.of(totals).size == 1
  }
}

fn Machine.holds(self, process: Process, clue: Clue) -> Bool {
  traces = @traces.get(process.pid) else return false
  match clue {
    :login(login) => traces.login == login
    :group(group) => process.group == group
    :pipe(inode) => (traces.pipes else []).any(end => end.inode == inode)
    :pipeline(_) => not (traces.pipes else []).is_empty()
    :variables([variable]) => (traces.variables else []).has(variable)
    :variables(_) => panic("a bundle is checked one variable at a time")
    :burst(_) => true
  }
}

test "what's listed for a link is held below it, and elsewhere too" (samples: List<Sample>) {
  generated = machine(samples)
  tree = generated.tree()
  for link in tree.links {
    :inferred(:shared(findings) | :same_session(_, findings)) = link.basis else continue
    for finding in findings {
      clues: List<Clue> = if finding.clue is :variables(bundle) {
        bundle.map(variable => Clue.variables([variable]))
      } else {
        [finding.clue]
      }

      for clue in clues {
        expect below(tree, link.child).any(process => generated.holds(process, clue))
        expect below(tree, link.origin).count(process => generated.holds(process, clue)) >= 2
      }
    }
  }
}

test "the values in an environment leave no mark on what's printed" (samples: List<Sample>) {
  text = machine(samples, prefix: "hunter2").drawn()
  expect not text.contains("hunter2")
  expect text == machine(samples, prefix: "ANOTHER_SECRET").drawn()
}

test "the order of /proc's listing doesn't matter" (samples: List<Sample>) {
  generated = machine(samples)
  census = Census.new(generated.census.processes.reversed(), [])
  expect Machine { ..generated, census }.drawn() == generated.drawn()
}
