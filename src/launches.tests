import ./clues { Clue }
import ./environment { Variable }
import ./process { Pid }
import ./samples { daemon }
import ./shapes

// Gathers processes 1, 2, 3 and so on, from a word for each. A letter is a variable that it holds,
// and a * means that it isn't adrift. As many again hold nothing, so that every letter is rare.
fn gathered(words: Str) -> Text {
  var tree = Tree.new(), held = Map<Size, Set<Clue>>()
  for at, word in words.words().list() {
    tree.add_process(daemon(Pid(at + 1)), is_orphan: not word.has('*'))
    letters = word.bytes.filter(byte => byte.is_letter())
    held[at] =
      Set.of(letters.map(letter => Clue.variables([Variable { name: [letter], number: 0 }])))
  }

  count = tree.nodes.size
  for bystander in count..2 * count { held[bystander] = Set() }
  scale = Scale.new(held, :sessions)
  candidates = List.filled_by(count, node => {
    Candidate { node, profile: scale.profile(node), is_adrift: tree.nodes[node] is :orphan(_) }
  })

  _ = gather(edit tree, candidates, scale)
  shapes.of(tree)
}

test "those that share a clue get one placeholder" {
  expect gathered("a b a c b a") == "[1 3 6], [2 5]"
  expect gathered("a b c") == ""
}

test "launches are nested under what they have in common" {
  expect gathered("xa xb xa xb x") == "[5 [1 3] [2 4]]"
}

test "a rare clue outweighs a common one" { expect gathered("a b b b ab") == "[1 5], [2 3 4]" }

test "equally supported origins are both kept" {
  expect gathered("a b ab") == "[1 3], [2 3]"
  expect gathered("ab a b") == "[1 2], [1 3]"
  expect gathered("*a *a a") == "1~3, 2~3"
  expect gathered("*a b ab") == "1~3, [2 3]"
  expect gathered("a *a a") == "2~3, [1 3]"
}

test "a running process is only an origin of what started later" {
  expect gathered("*a a a") == "1~[2 3]"
  expect gathered("a *a") == ""
  expect gathered("ab *a ab") == "[1 3]"
}
