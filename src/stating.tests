import ./facts
import ./machines { Recipe }

// This goes by the true history, and not by what can be worked out from /proc.
test "an origin is too young just when it didn't really start before the leader" (recipe: Recipe) {
  for machine in recipe.histories() {
    census = machine.census()
    born = machine.births.map(process => process.pid)
    orphans = facts.orphans(machine)
    for orphan in orphans {
      leader = machine.record(orphan).process.session else panic("these sessions have IDs")
      if machine.pids().has(leader) and not orphans.has(leader) { continue }

      older = born[..born.find(leader) else panic("it was born")]
      for origin in machine.pids() {
        link = StatedLink { origin, orphan }
        if older.has(origin) {
          expect check(census, [link]).values() == [machine.node(origin)]
        } else {
          expect check(census, [link]) fails TooYoung { link }
        }
      }
    }
  }
}
