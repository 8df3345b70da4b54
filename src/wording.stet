// Puts evidence, processes and matches into words, for the drawing and the list of launches.
import printf
import time
import ./clues { Clue }
import ./environment { Variable }
import ./process { Process, Ticks }
import ./scale { Finding, Tally }
import ./tree { Evidence }

const names_listed = 5

// Returns a verdict, and then a line for each finding.
pub fn evidence(cited: Evidence) -> Text {
  match cited {
    :same_session(id, also) => {
      "certain: everything in session {id} descends from its leader\n{listed(also)}"
    }
    :within_session(tally) | :between_sessions(tally) => weighed(tally)
    :stated => "stated: you gave this link\n"
  }
}

pub fn weighed(tally: Tally) -> Text {
  "{strength(tally.points)}: {tally.points} points\n{listed(tally.findings)}"
}

table strength(points: Int) -> Str {
  0..=15  => "weak"
  16..=39 => "fair"
  else    => "strong"
}

fn listed(findings: [Finding]) -> Text {
  findings
    .map(finding => {
      Finding { clue, holders, among, population, points } = finding
      "{"+{points}".pad_start(8)}  {phrase(clue)} ({holders} of {among} {population.name})\n"
    })
    .join("")
}

fn phrase(clue: Clue) -> Text {
  match clue {
    :login(login) => "same login, number {login}"
    :group(group) => "same process group, {group}"
    :pipe(inode) => "same pipe, inode {inode}"
    :pipeline(first) => "joined by pipes, output to input, in the pipeline of process {first}"
    :variables(bundle) => "same {names(bundle)}"
    :burst(first) => "started in one burst, which began with process {first}"
  }
}

fn names(bundle: [Variable]) -> Text {
  named = bundle.filter_map(variable => variable.name).sorted().map(name => "${name}")
  unnamed = bundle
    .filter(variable => variable.name is none)
    .sorted_by(variable => (variable.holder, variable.position))
    .map(variable => "${variable.holder}:{variable.position}")
  all = named + unnamed
  first = all.first_items(names_listed).join(", ")
  if all.size > names_listed { "{first} and {all.size - names_listed} more" } else { first }
}

// Returns a process's line up to its time.
pub fn process_line(process: Process, is_orphan: Bool, booted: Moment) -> Text {
  started = clock_time(booted, process.started)
  "{process_name(process)}  {if is_orphan { "orphan, " } else { "" }}{state(process)}started {started}"
}

// A process chooses its own name, so that's quoted, and can't pass for a part of the drawing.
pub fn process_name(process: Process) -> Text {
  escaped = printf.replace_control_chars(process.name).replace(`\`, `\\`).replace(`"`, `\"`)
  "{process.pid} \"{escaped}\""
}

fn state(process: Process) -> Str {
  if process.is_zombie { "zombie, " } else { "" }
}

pub fn clock_time(booted: Moment, started: Ticks) -> Text {
  moment = booted + Duration.from_seconds(started / 100)
  "{time.date(moment)} {time.time_of_day(moment)} UTC"
}

pub fn session_name(oldest: Process) -> Text {
  if oldest.session is some(id) { "session {id}" } else { "process {oldest.pid}" }
}

pub fn closest_matches(mentions: [Text]) -> Text {
  "; closest {if mentions.size == 1 { "match" } else { "matches" }}: {mentions.join(", ")}"
}
