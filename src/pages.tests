// Reads a report back as a person would, going only by its indents, strokes and numbers.
import time
import ./process { Process }

// A process's label is its ID, and a placeholder's is what's in its parentheses. `captions` has
// what follows each label, apart from a process's name and any `matches`.
pub data Page {
  captions: Map<Text, Text> = Map(),
  links: List<DrawnLink> = [],
  matches: Map<Text, List<DrawnMatch>> = Map(),
}

// It has a note if its stroke is dashed.
pub data DrawnLink { origin: Text, child: Text, note: Note? }

// `same_as` is the position of the first match on its line that has the same number.
pub data DrawnMatch { name: Text, note: Note, same_as: Size? }

pub data Note { verdict: Text, findings: List<Listed> }

pub data Listed { points: Int, phrase: Text, holders: Int, among: Int, population: Text }

// Sorts the findings, since those with equal points may be printed in any order.
pub fn Note.new(verdict: Str, findings: [Listed]) -> Note {
  Note { verdict, findings: findings.sorted_by(finding => "{finding}") }
}

pub const stated_note = Note { verdict: "stated: you gave this link", findings: [] }

pub fn Note.total(self) -> Int { @findings.sum(finding => finding.points) }

// Returns the caption that a node should have, on a machine that booted in 1970.
pub fn caption(verb: Str, started: Int, origins: Int) -> Text {
  moment = Moment.from_seconds(started / 100)
  remark = match origins {
    0 if verb.starts_with("orphan") => "; origin unknown"
    0 | 1 => ""
    else => "; TIE: one of {origins} equally supported origins"
  }

  "{verb} {time.date(moment)} {time.time_of_day(moment)} UTC{remark}"
}

// Returns the name that a session should have as a match.
pub fn match_name(oldest: Process) -> Text {
  if oldest.session is some(id) { "session {id}" } else { "process {oldest.pid}" }
}

// Returns the verdict that a weighed link should have.
pub fn verdict(points: Int) -> Text {
  "{if points < 16 { "weak" } else if points < 40 { "fair" } else { "strong" }}: {points} points"
}

fn number(digits: Str) -> Int { digits.to_int() else panic("a number is missing") }

fn halves(text: Str, separator: Str) -> (Text, Text) {
  (before, some(after)) = text.cut_text(separator) else panic("{separator} is missing: {text}")
  ("{before}", "{after}")
}

pub fn read_note(text: Str) -> Note {
  lines = text.lines()
  findings = lines[1..].map(line => {
    (points, rest) = halves(line.trim(), "  ")
    (phrase, counts) = halves(rest, " (")
    [holders, "of", among, population] = counts.trim_suffix(")").words().list() else {
      panic("the counts are missing")
    }

    Listed {
      points: number(points),
      phrase,
      holders: number(holders),
      among: number(among),
      population,
    }
  })

  expect findings.map(finding => -finding.points).is_sorted()
  Note.new(lines[0], findings)
}

// A line of the drawing. It has a corner unless it's a root, and `column` is where its label
// starts.
data Line {
  corner: Int?,
  note_number: Int?,
  column: Int,
  label: Text,
  caption: Text,
  matches: List<(Text, Int)>,
  points_back: Bool,
}

// Returns the name and the number of each match, from what follows "closest " on a line.
fn read_matches(text: Str) -> List<(Text, Int)> {
  (noun, listed) = halves(text, ": ")
  matches = listed.split_text(", ").map(item => {
    (name, digits) = halves(item, " [")
    (name, number(digits.strip_suffix("]") else panic("a match has no number")))
  })

  expect noun == if matches.size == 1 { "match" } else { "matches" }
  matches
}

fn read_line(text: Str) -> Line {
  var rest = text[..], corner: Int? = none, note_number: Int? = none
  for mark in ["├", "└"] {
    (indent, some(after)) = text.cut_text(mark) else continue
    (stroke, some(subject)) = after.cut(' ') else panic("a stroke leads nowhere")
    if stroke != "──" {
      note_number = number(stroke.strip_prefix("╌[")?.strip_suffix("]╌") else panic("odd stroke"))
    }

    corner = indent.char_count()
    rest = subject
  }

  (subject, remarks) = halves(rest, "  ")
  (caption, closest) = remarks.trim_suffix(shown_above).cut_text("; closest ")
  label = subject.trim_suffix(" \"p\"").trim_chars(parentheses)
  matches = closest.map(listed => read_matches(listed)) else []
  Line {
    corner,
    note_number,
    column: text.char_count() - rest.char_count(),
    label,
    caption,
    matches,
    points_back: remarks.ends_with(shown_above),
  }
}

const parentheses = ascii_set("()")
const shown_above = "; descendants shown above"

pub fn read(report: Str) -> Page {
  var lines = List<Line>(), notes = List<Note>()
  paragraphs = report.split_text("\n\n").list()
  for paragraph in paragraphs[..paragraphs.size - 1] {  // The last is the legend.
    if paragraph.strip_prefix("[{notes.size + 1}] ") is some(note) {
      notes.push(read_note(note))
    } else {
      lines.append(paragraph.lines().map(line => read_line(line)))
    }
  }

  // Each note is used, either by links or by the matches of one node.
  link_numbers = Set.of(lines.filter_map(line => line.note_number)).keys()
  uses = Set.of(lines.flat_map(line => line.matches.map(((_, n)) => (line.label, n))))
  match_numbers = uses.map(((_, n)) => n)
  expect (link_numbers + match_numbers).sorted() == List.filled_by(notes.size, at => at + 1)

  var page = Page {}
  for at, line in lines {
    // A node that's drawn again says the same, and points back if it has descendants.
    expect page.captions.get_or_insert(line.label, line.caption) == line.caption
    expect lines[..at].all(above => above.label != line.label or above.matches == line.matches)
    expect line.points_back == page.links.any(link => link.origin == line.label)

    if not line.matches.is_empty() {
      page.matches[line.label] = line.matches.map(((name, n)) => {
        same_as = line.matches.find_where(((_, other)) => other == n)
        DrawnMatch { name, note: notes[n - 1], same_as }
      })
    }

    // A corner hangs from the first character of its origin's label.
    corner = line.corner else continue
    origin = lines[..at].last_where(above => above.column <= corner) else panic("it has no origin")
    expect origin.column == corner
    note = line.note_number.map(n => notes[n - 1])
    page.links.push(DrawnLink { origin: origin.label, child: line.label, note })
  }

  page
}

pub fn Page.links_to(self, child: Str) -> List<DrawnLink> {
  @links.filter(link => link.child == child)
}

// Includes the label itself only if it's on a cycle.
pub fn Page.ancestors(self, label: Str) -> Set<Text> {
  var found = List<Text>()
  for link in @links_to(label) { found.push_unique(link.origin) }

  var at = 0
  while at < found.size {
    for link in @links_to(found[at]) { found.push_unique(link.origin) }
    at += 1
  }

  Set.of(found)
}

// Keeps the nodes that are wanted, their descendants, and every ancestor of those.
pub fn Page.around(self, wanted: [Text]) -> Page {
  var kept = Set<Text>()
  for label, _ in @captions {
    lineage = @ancestors(label).union(Set.of([label]))
    if wanted.any(asked => lineage.has(asked)) { kept.add_all(lineage) }
  }

  var page = copy self
  page.captions.retain((label, _) => kept.has(label))
  page.links.retain(link => kept.has(link.child))
  page.matches.retain((label, _) => kept.has(label))
  page
}

// Describes all that's drawn, in a way that doesn't depend on how the launchers are numbered.
pub fn Page.outline(self) -> Text {
  nodes = @captions.map((label, caption) => "{@name(label)}: {caption}")
  links = @links.map(link => {
    stroke = if link.note is some(note) { "{note}" } else { "observed" }
    "{@name(link.origin)} -> {@name(link.child)}: {stroke}"
  })

  matches = @matches.map((label, listed) => "{@name(label)} matches {listed}")
  (nodes + links + matches).sorted().join("\n")
}

fn Page.name(self, label: Str) -> Text {
  if not label.starts_with("vanished launcher") { return "{label}" }
  children = @links.filter(link => link.origin == label).map(link => @name(link.child))
  "[{children.sorted().join(", ")}]"
}
