import ./fake_proc { environ }

fn place(holder: Pid, position: Size) -> Variable { Variable { holder, position } }

test "variables are only equal if the name and the value are the same" {
  var numbering = Numbering.new()
  expect numbering.parse(10, environ(["A=x=y", "B="])) == [place(10, 1), place(10, 2)]
  expect numbering.parse(20, environ(["B=x=y", "A=x=z", "A=x=y"]))
    == [place(20, 1), place(20, 2), place(10, 1)]
}

test known_name {
  "PWD=/srv"     => "PWD"
  "PWD="         => "PWD"
  "TMUX_PANE=%1" => "TMUX_PANE"
  "PWDx=/srv"    => none
  "xPWD=/srv"    => none
  "X=PWD=/srv"   => none
  "=PWD"         => none
}

test "an empty environment has no variables" {
  var numbering = Numbering.new()
  expect numbering.parse(10, []) == List<Variable>()
}

test "nothing is taken from an environment that was plainly written over" {
  var numbering = Numbering.new()
  expect numbering.parse(10, environ(["A=1", "worker process", "c2VjcmV0=="])) is none
  expect numbering.parse(11, environ(["", "c2VjcmV0=="])) is none
  expect numbering.parse(12, "c2VjcmV0==") is none
  expect numbering.parse(13, environ(["A=1"])) == [place(13, 1)]
}
