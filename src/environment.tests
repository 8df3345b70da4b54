fn block(entries: [Str]) -> List<u8> { entries.flat_map(entry => concat([entry, [0]])) }

test "variables have the same number only if the name and the value are the same" {
  var numbering = Numbering.new()
  first = numbering.parse(block(["A=x=y", "B="]))
  second = numbering.parse(block(["B=x=y", "A=x=z", "A=x=y"]))
  expect first == [Variable { name: "A", number: 0 }, Variable { name: "B", number: 1 }]
  expect second?.map(variable => Int(variable.number)) == [2, 3, 0]
}

test "an empty environment has no variables" {
  var numbering = Numbering.new()
  expect numbering.parse([]) == List<Variable>()
}

test "no name is taken from an environment that was written over" {
  var numbering = Numbering.new()
  expect numbering.parse(block(["worker process", "c2VjcmV0==", "A=1"])) is none
  expect numbering.parse(block(["", "c2VjcmV0=="])) is none
  expect numbering.parse("c2VjcmV0==") is none
}
