import cli
import io
import unix
import ./accounts
import ./census { Census, NoSuchProcess }
import ./drawing
import ./launches { Threshold }
import ./listing
import ./origins
import ./process { Pid, Process }
import ./procfs
import ./stating { StatedLink }
import ./stopping
import ./tree { NodeId, Tree }
import ./warnings

const default_threshold = 40

// Draws the likely origins of orphaned processes.
data Options {
  pids: List<Pid>,  // the processes to explain, in place of all of an account's orphans
  user: Text?,  // explain this account's orphans, and not your own
  only: Bool,  // compare them only with each other, and not with the rest of their account
  reapers: List<Pid>,  // a process that adopts orphans, if it isn't recognized as one
  links: List<StatedLink>,  // say that ORIGIN started the session that the orphan PID is in
  launches: Bool,  // list the launches, in place of the drawing
  ids: Pid?,  // print just the process IDs of this orphan's launch
  at_least: Threshold?,  // the points that keep two sessions in one launch (default: 40)
}
  where pids.is_empty() or user is none, "give either --user or process IDs",
    ids is none or user is none, "give either --user or --ids",
    ids is none or not launches, "give either --launches or --ids",
    at_least is none or launches or ids is not none, "--at-least needs --launches or --ids"

Options is cli.Cli {
  pids as "PID",
  user as "-u --user ACCOUNT",
  reapers as "--reaper PID",
  links as "--link ORIGIN:PID",
  ids as "--ids PID",
  at_least as "--at-least POINTS"
}

// With --ids, the remarks go to standard error. Otherwise they follow the text.
data Answer { text: Text, remarks: Text = "" }

data InNoLaunch { pid: Pid }

InNoLaunch is Shown {
  fn text(self) -> LogLine { "process {@pid} is in no launch" }
}

// Returns the processes that the user asked about. The one that --ids names is first.
fn wanted_processes(census: Census, options: Options) -> List<NodeId> {
  named = if options.ids is some(pid) { [pid] + options.pids } else { copy options.pids }
  if not named.is_empty() {
    return named.map(pid => census.find(pid) else fail NoSuchProcess { pid })
  }

  user = if options.user is some(name) { Int(accounts.user_id(name)) } else { unix.Process.user() }
  var orphans = List<NodeId>()
  for at, process in census.processes {
    if process.user == user and census.parentage(at) is :adopted { orphans.push(at) }
  }

  orphans
}

// Returns the processes to look into, among which a clue is rare or common.
fn examined_processes(census: Census, wanted: [NodeId], is_only_wanted: Bool) -> List<Process> {
  if is_only_wanted { return census.with_descendants(wanted) }

  users = Set.of(wanted.map(at => census.processes[at].user))
  census.processes.filter(process => users.has(process.user))
}

fn list_launches(census: Census, tree: Tree, wanted: [NodeId], at_least: Threshold) -> Text {
  shown = launches.around(launches.cut(tree, at_least), wanted)
  listed = Set.of(shown.flat_map(launch => launch.processes))
  for at in wanted {
    if not listed.has(at) { fail InNoLaunch { pid: census.processes[at].pid } }
  }

  listing.list(tree, shown, procfs.read_boot_time())
}

fn explain(processes: [Process], options: Options) -> Answer {
  own_pid = unix.Process.pid()
  census = Census.of_others(processes, own_pid, options.reapers)
  wanted = wanted_processes(census, options)
  stated = stating.check(census, options.links)
  if wanted.is_empty() {
    return Answer { text: "This account has no orphaned processes.\n" }
  }

  examined = examined_processes(census, wanted, options.only)
  traces = procfs.read_traces(examined, procfs.find_pipe_mount())
  tree = origins.reconstruct(census, traces, stated)
  at_least = options.at_least else default_threshold
  var answer = if options.ids is not none {
    ancestors = stopping.running_under(processes, options.links, own_pid)
    selection = stopping.select(census, tree, asked: wanted[0], at_least, ancestors)
    Answer { text: selection.given_lines(census), remarks: selection.left_out_lines(census) }
  } else if options.launches {
    Answer { text: list_launches(census, tree, wanted, at_least) }
  } else {
    Answer { text: drawing.draw(tree, wanted, procfs.read_boot_time()) }
  }

  answer.remarks.add(warnings.unread(traces))
  answer
}

fn report(options: Options) -> Answer {
  processes = procfs.read_processes()
  var answer = explain(processes, options)
  answer.remarks.add(warnings.hidden(processes))
  answer
}

fn main() -> u8 {
  options = cli.read<Options>("whence") catch e { return cli.report(e) }
  Answer { text, remarks } = report(options) catch e { return io.report(1, "whence: {e}") }
  if options.ids is none {
    Console.print((text + remarks).trim_end())
  } else {
    if not text.is_empty() { Console.print(text.trim_end()) }
    if not remarks.is_empty() { io.print_error(remarks.trim_end()) }
  }

  0
}
