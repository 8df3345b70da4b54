// Draws a tree, with the notes that give its evidence.
import ./scale { Tally }
import ./tree { Basis, Evidence, Link, Match, NodeId, Role, Tree }
import ./wording

const legend = """
  ├──     observed: the kernel reports this parent
  ├╌[1]╌  inferred from evidence [1], and may skip generations
  orphan  its parent has exited, or is one that adopts orphans, such as init
  zombie  it has exited and is waiting to be collected, so killing it does nothing
  match   the closest match is the session that shares the most points, and isn't a link
  $12:3   the variable that's entry 3 in /proc/12/environ
  """

// Shows the `wanted` nodes with their descendants, and every ancestor of those.
pub fn draw(tree: Tree, wanted: [NodeId], booted: Moment) -> Text {
  is_shown = relatives(tree, wanted)
  var links_from = List.filled(tree.nodes.size, List<Link>())
  var origin_counts = List.filled(tree.nodes.size, 0)
  for link in tree.links {
    if is_shown[link.child] { links_from[link.origin].push(link) }
    origin_counts[link.child] += 1
  }

  for edit links in links_from {
    links.sort_with((a, b) => tree.is_older(a.child, than: b.child))
  }

  var roots = List<NodeId>()
  for id, count in origin_counts {
    if is_shown[id] and count == 0 { roots.push(id) }
  }

  roots.sort_with((a, b) => tree.is_older(a, than: b))
  var page = Page { tree, links_from, origin_counts, booted }
  for root in roots {
    page.add_branch(root, indent: "")
    page.text.add("\n")
  }

  for note, number in page.note_numbers { page.text.add("[{number}] {note.words()}\n") }

  "{page.text}{legend}\n"
}

fn relatives(tree: Tree, wanted: [NodeId]) -> List<Bool> {
  downward = tree.downward()

  // allow(slow-guard): it's checked once in a run
  downward.ancestors(downward.reached(wanted.map(id => Int(id))))
}

// What a number in the drawing leads to. The links from one origin share a note if they have the
// same evidence, and so do the matches of one session. A match never shares one with a link.
type Note = links_from(NodeId, Evidence) | matches_of(NodeId, Tally)

fn Note.words(self) -> Text {
  match self {
    :links_from(_, evidence) => wording.evidence(evidence)
    :matches_of(_, tally) => wording.weighed(tally)
  }
}

type Page {
  tree: read Tree,
  links_from: List<List<Link>>,
  origin_counts: List<Int>,
  booted: Moment,
  text: Text = "",
  drawn: Set<NodeId> = Set(),
  launcher_numbers: Map<NodeId, Size> = Map(),
  note_numbers: Map<Note, Size> = Map(),
}
  // No two notes have the same number.
  claim every key, number in @note_numbers {
    number <= @note_numbers.size and every other, its_number in @note_numbers {
      if its_number == number { other == key }
    }
  }

// Finishes the current line with this node. One with several origins is drawn under each, but its
// descendants only the first time.
fn Page.add_branch(edit self, id: NodeId, indent: Str) {
  description = @describe(id)
  links = copy @links_from[id]
  if @drawn.has(id) and not links.is_empty() {
    @text.add("{description}; descendants shown above\n")
    return
  }

  @drawn.add(id)
  @text.add("{description}\n")
  for at, link in links {
    (corner, rail) = if at == links.size - 1 { ("└", " ") } else { ("├", "│") }
    line = @stroke(link.origin, link.basis)
    @text.add("{indent}{corner}{line} ")
    @add_branch(link.child, "{indent}{rail}{" ".repeat(line.char_count())} ")
  }
}

// Returns the line that stands for a link.
fn Page.stroke(edit self, origin: NodeId, basis: Basis) -> Text {
  claim if basis is :observed { result == "──" } else { result.starts_with("╌[") }
  claim if basis is :inferred(evidence) {
    @note_numbers.get(:links_from(origin, evidence)) is some(number) and result == "╌[{number}]╌"
  }

  match basis {
    :observed => "──"
    :inferred(evidence) => "╌[{@note_number(:links_from(origin, evidence))}]╌"
  }
}

fn Page.note_number(edit self, note: Note) -> Size {
  @note_numbers.get_or_insert(note, @note_numbers.size + 1)
}

fn Page.describe(edit self, id: NodeId) -> Text {
  subject = match @tree.nodes[id] {
    :running(process) => wording.process_line(process, is_orphan: false, @booted)
    :orphan(process) => wording.process_line(process, is_orphan: true, @booted)
    :vanished(placeholder) => {
      started = wording.clock_time(@booted, placeholder.started_by)
      "(vanished {@title(id, placeholder.role)})  started by {started}"
    }
  }

  origins = match @origin_counts[id] {
    0 if @tree.nodes[id] is :orphan(_) => "; origin unknown"
    0 | 1 => ""
    else => "; TIE: one of {@origin_counts[id]} equally supported origins"
  }

  "{subject}{origins}{@closest_matches(id)}"
}

fn Page.closest_matches(edit self, id: NodeId) -> Text {
  matches = @tree.matches.get(id) else return ""
  wording.closest_matches(matches.map(found => @mention(id, found)))
}

fn Page.mention(edit self, top: NodeId, found: Match) -> Text {
  claim @note_numbers.get(:matches_of(top, found.tally)) is some(number)
    and result == "{wording.session_name(found.oldest)} [{number}]"

  "{wording.session_name(found.oldest)} [{@note_number(:matches_of(top, found.tally))}]"
}

fn Page.title(edit self, id: NodeId, role: Role) -> Text {
  match role {
    :session_leader(session) => "leader of session {session}"
    :launcher => "launcher {@launcher_numbers.get_or_insert(id, @launcher_numbers.size + 1)}"
  }
}
