// Turns launches into the text that's printed for --launches.
import ./launches { Launch, LinkKind, homes_in }
import ./tree { NodeId, Tree }
import ./wording

// Numbers the launches from 1. They have to include every launch of each of their processes.
pub fn list(tree: Tree, launches: [Launch], booted: Moment) -> Text {
  homes = homes_in(launches)
  var text = ""
  for at, launch in launches {
    if at > 0 { text.add("\n") }
    text.add("launch {at + 1}: {summary(tree, launch)}\n")
    for id in launch.processes {
      :running(process) | :orphan(process) = tree.nodes[id] else panic("a placeholder is listed")
      subject = wording.process_line(process, is_orphan: tree.nodes[id] is :orphan(_), booted)
      text.add("  {subject}{tie(homes[id].keys().filter(other => other != at))}\n")
    }
  }

  text
}

fn summary(tree: Tree, launch: Launch) -> Text {
  count = launch.processes.size
  size = "{count} {if count == 1 { "process" } else { "processes" }}"
  "{size}; weakest link: {weakest_link(launch.weakest)}{origin(tree, launch)}"
}

fn weakest_link(weakest: LinkKind?) -> Text {
  match weakest else return "none" {
    :weighed(points) => "{points} points"
    :stated => "stated"
    :certain => "certain"
    :observed => "observed"
  }
}

// Says what's known of where a launch came from, if anything is.
fn origin(tree: Tree, launch: Launch) -> Text {
  if tree.nodes[launch.top] is :running(top) { return "; from {wording.process_name(top)}" }
  cut = if launch.cut_points is some(points) { "; link cut: {points} points" } else { "" }
  cut + closest_matches(tree, launch.top)
}

fn closest_matches(tree: Tree, top: NodeId) -> Text {
  matches = tree.matches.get(top) else return ""

  // They all have the same points.
  points = matches[0].tally.points
  names = matches.map(found => wording.session_name(found.oldest))
  "{wording.closest_matches(names)} ({points} points)"
}

fn tie(others: [Size]) -> Text {
  if others.is_empty() { return "" }
  numbers = others.map(at => "{at + 1}").join(", ")
  "; TIE: also in {if others.size == 1 { "launch" } else { "launches" }} {numbers}"
}
