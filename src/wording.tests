fn finding(take clue: Clue, points: Size) -> Finding {
  Finding { clue, holders: 2, among: 9, population: :sessions, points }
}

test "findings are listed under their total" {
  bundle =
    ["F", "E", "D", "C", "B", "A\n"].map(name => Variable { name: copy name.bytes, number: 0 })
  findings = [finding(:variables(bundle), 48), finding(:pipe(700), 46), finding(:burst(12), 4)]
  expect evidence(:shared(copy findings)) == """
    strong: 98 points
         +48  same $A�, $B, $C, $D, $E and 1 more (2 of 9 sessions)
         +46  same pipe, inode 700 (2 of 9 sessions)
          +4  started in one burst, which began with process 12 (2 of 9 sessions)

    """
}
