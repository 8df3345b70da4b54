// Weighs clues to give orphans their origins: a placeholder for a launcher that has exited, or a
// process that's still running. launches.stet later cuts the finished tree into launches.
//
// The best supported groups are formed first. Each gets a placeholder, which is credited with just
// the clues that all of its children hold, and then looks for an origin of its own.
//
// Placeholders that are connected through ties form a cluster, and aren't matched with each other.
// Otherwise a parameter sweep would get a launcher for every subset of its parameters.
import graph { UnionFind }
import ./scale { Profile, Scale, Tally, in_both }
import ./tree { Evidence, NodeId, Tree }

// One that isn't adrift has a known origin. It may be another's, unless it's a placeholder.
// `first_too_young` is the position of the oldest process that's too young to be its own origin.
// For a placeholder, that can come before any process below it.
pub data Candidate { node: NodeId, profile: Profile, is_adrift: Bool, first_too_young: NodeId }

// A candidate's best match is worth at most `ceiling`. That never has to be raised, since a
// placeholder holds no clue that its children lack.
data Entry { candidate: Candidate, cluster: Size, ceiling: Size }

// The origins that have the same support, which is the highest that's left.
data Round { launchers: Set<Profile> = Set(), running: List<Descent> = [] }

data Descent { origin: NodeId, child: NodeId, shared: Profile }

// Links each candidate that's adrift to its best supported origins. Returns the nodes that are
// still adrift, which may be new placeholders.
pub fn gather(edit tree: Tree, candidates: [Candidate], scale: Scale) -> List<NodeId> {
  // A node whose origin is known, or that isn't a candidate, gets no other.
  claim every link in tree.links {
    (old tree.links).has(link) or is_open(link.child, candidates, old tree.nodes.size)
  }

  var entries = List.filled_by(candidates.size, at => Entry.new(candidates[at], cluster: at, scale))
  while entries.map(entry => entry.ceiling).max() is some(level) and level > 0 {
    invariant every entry in entries {
      if entry.candidate.is_adrift {
        is_open(entry.candidate.node, candidates, old tree.nodes.size)
      } else {
        entry.ceiling == 0
      }
    }

    round = find_round(edit entries, level, scale)
    apply(round, edit entries, edit tree, scale)
  }

  entries.filter(entry => entry.candidate.is_adrift).map(entry => entry.candidate.node)
}

// It's adrift, or it was added after the tree's first `count` nodes.
spec fn is_open(node: NodeId, candidates: [Candidate], count: Int) -> Bool {
  node >= count or any candidate in candidates { candidate.is_adrift and candidate.node == node }
}

spec fn has_adrift(entries: [Entry], node: NodeId) -> Bool {
  any entry in entries { entry.candidate.is_adrift and entry.candidate.node == node }
}

spec fn only_adrift_search(entries: [Entry]) -> Bool {
  every entry in entries { entry.candidate.is_adrift or entry.ceiling == 0 }
}

fn Entry.new(take candidate: Candidate, cluster: Size, scale: Scale) -> Entry {
  profile = candidate.profile
  ceiling = if candidate.is_adrift { scale.support(profile, profile) } else { 0 }
  Entry { candidate, cluster, ceiling }
}

// Returns the positions of the highest score, unless that's 0.
pub fn strongest(scores: [Size]) -> List<Size> {
  claim every at in result { at < scores.size }
  claim every at, score in scores {
    result.has(at) == (score > 0 and every other in scores { other <= score })
  }

  var positions = List<Size>()
  best = scores.max() else return positions
  for at, score in scores {
    if score == best and score > 0 { positions.push(at) }
  }

  positions
}

fn match_score(child: Entry, other: Entry, scale: Scale) -> Size {
  is_possible = if other.candidate.is_adrift {
    other.cluster != child.cluster
  } else {
    other.candidate.node < child.candidate.first_too_young
  }

  if is_possible {
    scale.support(child.candidate.profile, other.candidate.profile)
  } else {
    0
  }
}

// Finds the matches that are worth `level`, and lowers the ceilings of those that have none.
fn find_round(edit entries: List<Entry>, level: Size, scale: Scale) -> Round {
  proved require level > 0 and only_adrift_search(entries)

  claim entries.size == old entries.size and only_adrift_search(entries)
  claim every at, entry in entries { entry.candidate == (old entries)[at].candidate }
  claim every descent in result.running { has_adrift(old entries, descent.child) }

  var round = Round {}
  for at in 0..entries.size {
    if entries[at].ceiling != level { continue }

    scores = entries.map(entry => match_score(entries[at], entry, scale))
    entries[at].ceiling = round.offer(entries[at].candidate, entries, scores, level)
  }

  round
}

// `scores` has the child's support for each entry. Returns the highest, and if that reaches
// `level`, keeps every entry that has it.
fn Round.offer(edit self, child: Candidate, entries: [Entry], scores: [Size], level: Size) -> Size {
  proved require scores.size == entries.size

  claim every score in scores { score <= result }
  claim result == 0 or scores.has(result)
  claim every at, score in scores {
    if score == result >= level > 0 { keeps(self, child, entries[at].candidate) }
  }

  claim every descent in @running { (old @running).has(descent) or descent.child == child.node }

  best = strongest(scores)
  highest = scores[best.first() else return 0]
  if highest < level { return highest }

  for done, position in best {
    invariant every earlier in best[..done] { keeps(self, child, entries[earlier].candidate) }

    other = entries[position].candidate
    shared = in_both(child.profile, other.profile)
    if other.is_adrift {
      @launchers.add(shared)
    } else {
      @running.push(Descent { origin: other.node, child: child.node, shared })
    }
  }

  highest
}

// The round will give them a launcher, or make the other the child's origin if it isn't adrift.
spec fn keeps(round: Round, child: Candidate, other: Candidate) -> Bool {
  if other.is_adrift {
    return round.launchers.has(in_both(child.profile, other.profile))
  }

  any descent in round.running { descent.origin == other.node and descent.child == child.node }
}

// A candidate is only removed at the end, so that it gets every origin that the round has for it.
fn apply(round: Round, edit entries: List<Entry>, edit tree: Tree, scale: Scale) {
  proved require only_adrift_search(entries)
  proved require every descent in round.running { has_adrift(entries, descent.child) }

  claim tree.nodes.size >= old tree.nodes.size and only_adrift_search(entries)
  claim every link in tree.links {
    (old tree.links).has(link) or has_adrift(old entries, link.child)
  }

  claim every entry in entries {
    if entry.candidate.is_adrift {
      entry.candidate.node >= old tree.nodes.size or has_adrift(old entries, entry.candidate.node)
    }
  }

  var placed = Set<NodeId>(), launchers = Map<Profile, Candidate>()
  var added = List<Entry>(), clusters = UnionFind.new()
  for profile in round.launchers {
    members = entries.filter(entry => {
      entry.candidate.is_adrift and in_both(entry.candidate.profile, profile) == profile
    })

    children = members.map(member => member.candidate.node)
    node = tree.add_placeholder(:launcher, children, evidence(profile, scale))
    first_too_young = members.map(member => member.candidate.first_too_young).sorted()[0]
    launcher = Candidate { node, profile, is_adrift: true, first_too_young }
    launchers[profile] = launcher
    placed.extend(children)
    for member in members { _ = clusters.union(members[0].cluster, member.cluster) }
    added.push(Entry.new(launcher, members[0].cluster, scale))
  }

  for Descent { origin, child, shared } in round.running {
    // This is no second origin, if the next round will link it to the child's new placeholder.
    if launchers.get(shared) is some(launcher) and origin < launcher.first_too_young { continue }

    tree.infer(origin, child, evidence(shared, scale))
    placed.add(child)
  }

  entries.retain(entry => not placed.has(entry.candidate.node))
  entries.append(added)
  for edit entry in entries { entry.cluster = clusters.find(entry.cluster) }
}

fn evidence(shared: Profile, scale: Scale) -> Evidence {
  tally = Tally.new(scale.explain(shared))
  match scale.population {
    :families => :within_session(tally)
    :sessions => :between_sessions(tally)
  }
}
