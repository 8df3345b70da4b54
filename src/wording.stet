// Puts the evidence for a link or a match into words.
import ./clues { Clue }
import ./environment { Variable }
import ./scale { Finding, Tally }
import ./tree { Evidence }

const names_listed = 5

// Returns a verdict, and then a line for each finding.
pub fn evidence(cited: Evidence) -> Text {
  match cited {
    :same_session(id, also) => {
      "certain: everything in session {id} descends from its leader\n{listed(also)}"
    }
    :within_session(tally) | :between_sessions(tally) => weighed(tally)
    :stated => "stated: you gave this link\n"
  }
}

pub fn weighed(tally: Tally) -> Text {
  "{strength(tally.points)}: {tally.points} points\n{listed(tally.findings)}"
}

table strength(points: Int) -> Str {
  0..=15  => "weak"
  16..=39 => "fair"
  else    => "strong"
}

fn listed(findings: [Finding]) -> Text {
  findings
    .map(finding => {
      Finding { clue, holders, among, population, points } = finding
      "{"+{points}".pad_start(8)}  {phrase(clue)} ({holders} of {among} {population.name})\n"
    })
    .join("")
}

fn phrase(clue: Clue) -> Text {
  match clue {
    :login(login) => "same login, number {login}"
    :group(group) => "same process group, {group}"
    :pipe(inode) => "same pipe, inode {inode}"
    :pipeline(first) => "joined by pipes, output to input, in the pipeline of process {first}"
    :variables(bundle) => "same {names(bundle)}"
    :burst(first) => "started in one burst, which began with process {first}"
  }
}

fn names(bundle: [Variable]) -> Text {
  named = bundle.filter_map(variable => variable.name).sorted().map(name => "${name}")
  unnamed = bundle
    .filter(variable => variable.name is none)
    .sorted_by(variable => (variable.holder, variable.position))
    .map(variable => "${variable.holder}:{variable.position}")
  all = named + unnamed
  first = all.first_items(names_listed).join(", ")
  if all.size > names_listed { "{first} and {all.size - names_listed} more" } else { first }
}
