// A slow, plain account of the launches, written from README.md. It works from the drawing as it's
// read back, climbing from each process to its tops, and must share no code with the program.
import ./machines { Machine }
import ./pages { DrawnLink, Page }
import ./process { Pid }

pub data PlainLaunch { pids: List<Int>, summary: Text }

fn weighed_points(link: DrawnLink) -> Int? {
  note = try link.note
  is_weighed = note.verdict.ends_with("points") and note.findings[0].population == "sessions"
  if is_weighed { note.total() } else { none }
}

// Returns, in rising order, each threshold at which a link is first cut, and the lowest of all.
pub fn thresholds(page: Page) -> List<Int> {
  Set.of([1] + page.links.filter_map(link => weighed_points(link)).map(points => points + 1))
    .keys()
    .sorted()
}

// It's a running process that isn't an orphan.
fn is_live(page: Page, label: Str) -> Bool {
  label.to_int() is not none and not page.captions[label].starts_with("orphan")
}

fn is_from_live_top(page: Page, link: DrawnLink) -> Bool {
  link.note is not none and is_live(page, link.origin)
}

// Returns the tops of the launches that a node is in.
fn tops(page: Page, label: Str) -> List<Text> {
  links = page.links_to(label)
  if links.is_empty() and not is_live(page, label) { return ["{label}"] }
  links.flat_map(link => tops_through(page, link))
}

fn tops_through(page: Page, link: DrawnLink) -> List<Text> {
  if is_from_live_top(page, link) { [link.origin] } else { tops(page, link.origin) }
}

fn weakest(links: [DrawnLink]) -> Text {
  if links.filter_map(link => weighed_points(link)).min() is some(points) {
    return "{points} points"
  }

  if links.any(link => link.note == pages.stated_note) { return "stated" }
  if links.any(link => link.note is not none) { return "certain" }
  if links.is_empty() { "none" } else { "observed" }
}

fn remark(whole: Page, top: Str) -> Text {
  if is_live(whole, top) { return "; from {top} \"p\"" }

  cut = whole.links_to(top).first()?.note.map(note => "; link cut: {note.total()} points") else ""
  matches = whole.matches.get(top) else return cut
  noun = if matches.size == 1 { "match" } else { "matches" }
  names = matches.map(found => found.name).join(", ")
  "{cut}; closest {noun}: {names} ({matches[0].note.total()} points)"
}

// The generated IDs never wrap around.
pub fn age(machine: Machine, pid: Int) -> (Int, Int) { (machine.record(pid).process.started, pid) }

fn after_cuts(take page: Page, at_least: Int) -> Page {
  page.links.retain(link => not (weighed_points(link) is some(points) and points < at_least))
  page
}

// Returns all that each process hangs from, at any depth, by links that aren't cut.
pub fn uncut_ancestors(machine: Machine, whole: Page, at_least: Int) -> Map<Int, Set<Text>> {
  page = after_cuts(whole, at_least)
  Map.of(machine.pids(), pid => (Int(pid), page.ancestors("{pid}")))
}

// Returns every launch, in order. `whole` is the machine's page.
pub fn all(machine: Machine, whole: Page, at_least: Int) -> List<PlainLaunch> {
  page = after_cuts(whole, at_least)
  pids = machine.pids().map(pid => Int(pid)).sorted_by(pid => age(machine, pid))
  all_tops = Set.of(pids.flat_map(pid => tops(page, "{pid}"))).keys()
  all_tops
    .sorted_by(top => if is_live(page, top) and top.to_int() is some(pid) {
      age(machine, pid)
    } else {
      (-1, 0)
    })
    .map(top => {
      held = pids.filter(pid => tops(page, "{pid}").has(top))
      size = if held.size == 1 { "1 process" } else { "{held.size} processes" }
      own_links = page.links.filter(link => tops_through(page, link).has(top))
      PlainLaunch {
        pids: held,
        summary: "{size}; weakest link: {weakest(own_links)}{remark(whole, top)}",
      }
    })
    .sorted_by(launch => launch.pids.map(pid => age(machine, pid)))
}

// Returns what --launches should print for these processes, before any warnings.
pub fn listed(page: Page, launches: [PlainLaunch], wanted: [Pid]) -> Text {
  var pids = Set.of(wanted.map(pid => Int(pid))), shown = List<PlainLaunch>()
  for _ in launches {
    shown = launches.filter(launch => launch.pids.any(pid => pids.has(pid)))
    for launch in shown { pids.extend(launch.pids) }
  }

  var blocks = List<Text>()
  for at, launch in shown {
    var block = "launch {at + 1}: {launch.summary}\n"
    for pid in launch.pids {
      others = List
        .filled_by(shown.size, other => other + 1)
        .filter(number => number != at + 1 and shown[number - 1].pids.has(pid))
        .map(number => "{number}")
      tie = match others {
        [] => ""
        [other] => "; TIE: also in launch {other}"
        else => "; TIE: also in launches {others.join(", ")}"
      }

      block.add("  {pid} \"p\"  {page.captions["{pid}"].cut(';').0}{tie}\n")
    }

    blocks.push(block)
  }

  blocks.join("\n")
}
