fn variable(position: Size) -> Clue { :variables([Variable { holder: 1, position }]) }

fn scale_of(held: [List<Clue>]) -> Scale {
  var by_member = Map<Size, Holdings>()
  for member, clues in held {
    by_member[member] = Holdings { clues: Set.of(clues), sources: Set.of(Source.all) }
  }

  Scale.new(by_member, :sessions)
}

fn support_of_first_two(held: [List<Clue>]) -> Int {
  scale = scale_of(held)
  scale.support(scale.profile(0), scale.profile(1))
}

expect [16, 12, 11, 8, 4, 2].map(holders => rarity(holders, among: 16)) == [0, 0, 1, 2, 4, 6]

test "a variable weighs more the rarer it is, and nothing if all have it" {
  mine: List<Clue> = [variable(1)]
  expect support_of_first_two([mine, mine, [], [], [], [], [], []]) == 16
  expect support_of_first_two([mine, mine, mine, mine, [], [], [], []]) == 8
  expect support_of_first_two([mine, mine, mine, mine]) == 0
}

test "a pipe counts even if all have it" {
  expect support_of_first_two([[:pipe(7)], [:pipe(7)]]) == 30
}

test "variables that go together are one finding, and no more than three of them count" {
  many = List.filled_by(20, number => variable(number))
  scale = scale_of([many, many, [], []])
  expect scale.explain(scale.profile(0)) is [Finding { holders: 2, among: 4, points: 24, .. }]
}

test "starting together only adds to other clues" {
  expect support_of_first_two([[:burst(9)], [:burst(9)], [], []]) == 0
  both: List<Clue> = [:burst(9), variable(1)]
  expect support_of_first_two([both, both, [], []]) == 10
}

test "in_both is the intersection" (a: Set<u8>, b: Set<u8>) {
  expect in_both(rising(a), rising(b)) == rising(a.intersection(b))
}

fn rising(numbers: Set<u8>) -> Profile { numbers.keys().sorted().map(number => Size(number)) }
