fn finding(take clue: Clue, points: Size) -> Finding {
  Finding { clue, holders: 2, among: 9, population: :sessions, points }
}

test "findings are listed under their total" {
  bundle: List<Variable> = [
    Variable { holder: 100, position: 1 },
    Variable { holder: 12, position: 10 },
    Variable { holder: 12, position: 9 },
    Variable { holder: 12, position: 8, name: "TMUX" },
    Variable { holder: 12, position: 7 },
    Variable { holder: 100, position: 2, name: "PWD" },
  ]
  findings = [finding(:variables(bundle), 48), finding(:pipe(700), 46), finding(:burst(12), 4)]
  expect evidence(:between_sessions(Tally.new(copy findings))) == """
    strong: 98 points
         +48  same $PWD, $TMUX, $12:7, $12:9, $12:10 and 1 more (2 of 9 sessions)
         +46  same pipe, inode 700 (2 of 9 sessions)
          +4  started in one burst, which began with process 12 (2 of 9 sessions)

    """
}
