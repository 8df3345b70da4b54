import ./clues { Clue, Holdings, Source }
import ./environment { Variable }
import ./process { Pid }
import ./samples { daemon }
import ./shapes

// Gathers processes 1, 2, 3 and so on, from a word for each. A letter is a variable that it holds,
// and a * means that it isn't adrift. As many again hold nothing, so that every letter is rare.
fn gathered(words: Str) -> Text {
  var tree = Tree.new(), held = Map<Size, Holdings>()
  sources = Set.of([Source.environment])
  for at, word in words.words().list() {
    tree.add_process(daemon(Pid(at + 1)), is_orphan: not word.has('*'))
    letters = word.bytes.filter(byte => byte.is_letter())
    clues = letters.map(letter => Clue.variables([Variable { holder: 1, position: letter }]))
    held[at] = Holdings { clues: Set.of(clues), sources }
  }

  count = tree.nodes.size
  for bystander in count..2 * count { held[bystander] = Holdings { sources } }
  scale = Scale.new(held, :sessions)
  candidates = List.filled_by(count, node => {
    is_adrift = tree.nodes[node] is :orphan(_)
    Candidate { node, profile: scale.profile(node), is_adrift, first_too_young: node }
  })

  _ = gather(edit tree, candidates, scale)
  shapes.of(tree)
}

test "those that share a clue get one placeholder" {
  expect gathered("a b a c b a") == "[1 3 6], [2 5]"
  expect gathered("a b c") == ""
}

test "launchers are nested under what they have in common" {
  expect gathered("xa xb xa xb x") == "[5 [1 3] [2 4]]"
}

test "a rare clue outweighs a common one" { expect gathered("a b b b ab") == "[1 5], [2 3 4]" }

test "equally supported origins are both kept" {
  expect gathered("a b ab") == "[1 3], [2 3]"
  expect gathered("ab a b") == "[1 2], [1 3]"
  expect gathered("*a *a a") == "1~3, 2~3"
  expect gathered("*a b ab") == "1~3, [2 3]"
  expect gathered("a *a a") == "2~3, [1 3]"
}

test "launchers that are tied together aren't grouped by every subset of their clues" {
  expect gathered("ace acf ade adf bce bcf bde bdf").count("[") == 12
  expect gathered("xa xb xab x") == "[4 [1 3] [2 3]]"
}

test "a running process is only an origin of what started later" {
  expect gathered("*a a a") == "1~[2 3]"
  expect gathered("a *a") == ""
  expect gathered("ab *a ab") == "[1 3]"
}

data Member { a: Bool, b: Bool, c: Bool, d: Bool, is_running: Bool }

fn Member.letters(self) -> List<u8> {
  [('a', @a), ('b', @b), ('c', @c), ('d', @d)].filter_map(((letter, has)) => if has {
    u8(letter)
  } else {
    none
  })
}

// `eldest` is the position of the oldest process at or below it.
data Modeled { label: Text, letters: List<u8>, eldest: Size, is_running: Bool }

// Weighs the letters as README.md describes, counting the bystanders that `gathered` adds.
fn weight(letters: [u8], members: [Member]) -> Int {
  bundles = letters.group_by(letter => members.map(member => member.letters().has(letter)))
  bundles.entry_list().sum(bundle => {
    share = F64(bundle.key.count(has => has)) / F64(2 * members.size)
    steps = (-2.0 * share.log2() + 1e-9).floor().to_int() else panic("a share is above 0")
    4 * steps * min(bundle.value.size, 3)
  })
}

// Compares every pair afresh in each round.
fn modeled(members: [Member]) -> Text {
  var open = List<Modeled>(), parts = List<Text>()
  for at, member in members {
    open.push(Modeled {
      label: "{at + 1}",
      letters: member.letters(),
      eldest: at,
      is_running: member.is_running,
    })
  }

  // Two processes have the same color once a chain of placeholders connects them.
  var colors = List.filled_by(members.size, at => at)
  loop {
    var pairs = List<(Int, Modeled, Modeled, List<u8>)>()
    for child in open {
      for other in open {
        if child.is_running or colors[child.eldest] == colors[other.eldest] { continue }
        if other.is_running and other.eldest > child.eldest { continue }
        both = child.letters.filter(letter => other.letters.has(letter))
        if not both.is_empty() { pairs.push((weight(both, members), child, other, both)) }
      }
    }

    best = pairs.map(pair => pair.0).max() else break
    pairs.retain(pair => pair.0 == best)
    var added = List<Modeled>()
    for (_, _, other, letters) in pairs {
      if other.is_running { continue }
      children = open.filter(node => not node.is_running and letters.all(x => node.letters.has(x)))
      label = "[{children.map(node => node.label).sorted().join(" ")}]"
      eldest = children.map(node => node.eldest).sorted()[0]
      joined = children.map(node => colors[node.eldest])
      colors = colors.map(color => if joined.has(color) { joined[0] } else { color })
      added.push_unique(Modeled { label, letters, eldest, is_running: false })
    }

    for (_, child, other, letters) in pairs {
      is_through_launcher =
        added.any(node => node.letters == letters and other.eldest < node.eldest)
      if other.is_running and not is_through_launcher { parts.push("{other.label}~{child.label}") }
    }

    open.retain(node => not pairs.any(pair => pair.1 == node))
    open.append(added)
  }

  parts.append(open.map(node => node.label).filter(label => label.starts_with("[")))
  parts.sorted().join(", ")
}

test "gathering agrees with a plain model" (all_members: List<Member>) {
  members = all_members.first_items(9)
  words = members.map(
    member => "{if member.is_running { "*" } else { "." }}{member.letters().utf8_lossy()}"
  )
  expect gathered(words.join(" ")) == modeled(members)
}
