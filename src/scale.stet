// Weighs clues by how few hold them.
import ./clues { Clue, Holdings, Source }
import ./environment { Variable }

// There can't be more families or sessions than there are process IDs.
pub type Count = Int where 1 <= it <= 4_194_304

// What's counted. It's never single processes, or a large pool of workers would make its own
// launch's clues look common.
pub type Population = families | sessions

// `among` counts those for which the clue could be looked for.
pub data Finding { clue: Clue, holders: Count, among: Count, population: Population, points: Size }

// The findings that two families or sessions share, with their points added up.
pub type Tally { pub readonly findings: List<Finding>, pub readonly points: Int }

pub fn Tally.new(take findings: List<Finding>) -> Tally {
  points = findings.sum(finding => finding.points)
  Tally { findings, points }
}

// Positions in a scale's findings, in rising order.
pub type Profile = List<Size>

pub type Scale {
  pub readonly population: Population,
  findings: List<Finding>,
  profiles: Map<Size, Profile>,
  sources: Map<Size, Set<Source>>,
}
  claim every finding in @findings { is_weighed(finding) }
  claim every _, profile in @profiles { profile.is_sorted() }

// At least two hold it, and its points are the ones that its counts call for.
pub spec fn is_weighed(finding: Finding) -> Bool {
  2 <= finding.holders <= finding.among
    and finding.points == points(finding.clue, finding.holders, finding.among)
}

// Rises by two each time that the holders' share is halved.
fn rarity(holders: Count, among: Count) -> Int {
  require holders <= among

  (among * among / (holders * holders)).bit_width() - 1
}

// A group, a pipe or a login isn't shared by chance, so it's worth something however common it is.
pub fn points(clue: Clue, holders: Count, among: Count) -> Size {
  require holders <= among

  steps = rarity(holders, among)
  match clue {
    :group(_) | :pipeline(_) => 60 + 4 * steps
    :pipe(_) | :login(_) => 30 + 4 * steps
    :variables(bundle) => 4 * steps * min(bundle.size, 3)
    :burst(_) => steps
  }
}

// Bundles of variables are only alike if they're the same size.
pub spec fn is_same_kind(a: Clue, b: Clue) -> Bool {
  match a {
    :login(_) => b is :login(_)
    :group(_) => b is :group(_)
    :pipe(_) => b is :pipe(_)
    :pipeline(_) => b is :pipeline(_)
    :variables(bundle) => b is :variables(other) and other.size == bundle.size > 0
    :burst(_) => b is :burst(_)
  }
}

// Points that ignored rarity would meet the first claim, but not the second.
pub proof fn rarer_outweighs_its_kind(rare: Finding, common: Finding) {
  require is_weighed(rare), is_weighed(common), is_same_kind(rare.clue, common.clue)
  require rare.among == common.among

  claim if rare.holders <= common.holders { rare.points >= common.points }
  claim if 2 * rare.holders <= common.holders { rare.points > common.points }

  if rare.holders <= common.holders { rarity_rises(rare.holders, common.holders, rare.among) }
}

proof fn rarity_rises(fewer: Count, more: Count, among: Count) {
  require fewer <= more <= among

  claim rarity(fewer, among) >= rarity(more, among)
  claim if 2 * fewer <= more { rarity(fewer, among) > rarity(more, among) }
}

// `held` has the clues of each member of the population. A clue is left out if nobody shares it, or
// if it's worth nothing.
pub fn Scale.new(held: Map<Size, Holdings>, population: Population) -> Scale {
  sources = Map.of_pairs(held.map((member, holdings) => (member, holdings.sources)))
  searched = Map.of(Source.all, source => (source, sources.count((_, read) => read.has(source))))
  var findings = List<Finding>(), profiles = Map<Size, Profile>()
  for clue, members in holders_of_shared(held) {
    invariant every _, profile in profiles { rises_to(profile, findings.size) }

    (holders, among) = (Count(members.size), Count(searched[clue.source()]))
    finding = Finding { clue, holders, among, population, points: points(clue, holders, among) }
    if finding.points == 0 { continue }

    for member in members {
      invariant every _, profile in profiles { rises_to(profile, findings.size) }

      profiles.get_or_insert(member, []).push(findings.size)
    }

    findings.push(finding)
  }

  Scale { population, findings, profiles, sources }
}

spec fn rises_to(profile: [Size], limit: Int) -> Bool {
  profile.is_sorted() and every position in profile { position <= limit }
}

// It's empty if the member shares no clue, or wasn't weighed.
pub fn Scale.profile(self, member: Size) -> Profile { copy @profiles.get(member) else [] }

// Returns the findings that each of these members holds, or may hold in what couldn't be read.
pub fn Scale.maybe_common(self, members: [Size]) -> Set<Size> {
  var positions = Set.of(members.flat_map(member => @profile(member)))
  for member in members {
    profile = @profile(member)
    positions.retain(position => profile.has(position) or @is_unread(member, position))
  }

  positions
}

fn Scale.is_unread(self, member: Size, position: Size) -> Bool {
  @sources.get(member) is some(sources) and not sources.has(@findings[position].clue.source())
}

// Variables are inherited in bulk, so those with exactly the same holders are made into one clue.
fn holders_of_shared(held: Map<Size, Holdings>) -> Map<Clue, List<Size>> {
  claim every _, members in result { members.size >= 2 }

  var holders = Map<Clue, List<Size>>()
  for member, holdings in held {
    for clue in holdings.clues { holders.get_or_insert(clue, []).push(member) }
  }

  var common = Map<Clue, List<Size>>(), bundles = Map<List<Size>, List<Variable>>()
  for clue, members in holders {
    invariant every kept, _ in bundles { kept.size >= 2 }

    if members.size < 2 { continue }
    if clue is :variables(variables) {
      bundles.get_or_insert(members, []).extend(variables)
    } else {
      common[clue] = members
    }
  }

  for members, bundle in bundles { common[:variables(bundle)] = members }

  common
}

fn each_in_both(a: [Size], b: [Size], visit: fn(Size)) {
  var i = 0, j = 0
  while i < a.size and j < b.size {
    if a[i] < b[j] {
      i += 1
    } else if a[i] > b[j] {
      j += 1
    } else {
      visit(a[i])
      i += 1
      j += 1
    }
  }
}

pub fn in_both(a: [Size], b: [Size]) -> Profile {
  claim every position in result { a.has(position) and b.has(position) }
  claim if a.is_sorted() and b.is_sorted() {
    every position in a {
      if b.has(position) { result.has(position) }
    }
  }

  var both = List<Size>()
  each_in_both(a, b, position => both.push(position))
  both
}

// Returns how well two profiles support a common origin. Starting together adds to other clues, but
// alone it's worth nothing.
pub fn Scale.support(self, a: [Size], b: [Size]) -> Size {
  var total = 0, is_inherited = false
  each_in_both(a, b, position => {
    total += @findings[position].points
    if @findings[position].clue is not :burst(_) { is_inherited = true }
  })

  if is_inherited { total } else { 0 }
}

// Returns a profile's findings, weightiest first.
pub fn Scale.explain(self, profile: [Size]) -> List<Finding> {
  claim result.size == profile.size
  claim every finding in result { is_weighed(finding) }

  profile.map(position => @findings[position]).sorted_by(finding => -finding.points)
}
