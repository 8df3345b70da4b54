import cli
import io
import unix
import ./accounts
import ./census { Census }
import ./cutting { Threshold }
import ./drawing
import ./listing
import ./origins
import ./process { Pid, Process }
import ./procfs
import ./tree { NodeId, Tree }

const default_threshold = 40

// Draws the likely origins of orphaned processes.
data Options {
  pids: List<Pid>,  // the processes to explain, in place of all of an account's orphans
  user: Text?,  // explain this account's orphans, and not your own
  only: Bool,  // compare them only with each other, and not with the rest of their account
  reapers: List<Pid>,  // a process that adopts orphans, if it isn't recognized as one
  launches: Bool,  // list the launches, in place of the drawing
  at_least: Threshold?,  // the points that keep two sessions in one launch (default: 40)
}
  where pids.is_empty() or user is none, "give either --user or process IDs",
    at_least is none or launches, "--at-least needs --launches"

Options is cli.Cli {
  pids as "PID",
  user as "-u --user ACCOUNT",
  reapers as "--reaper PID",
  at_least as "--at-least POINTS"
}

data NoSuchProcess { pid: Pid }

NoSuchProcess is Shown {
  fn text(self) -> LogLine { "there's no process {@pid} that you can see" }
}

data InNoLaunch { pid: Pid }

InNoLaunch is Shown {
  fn text(self) -> LogLine { "process {@pid} is in no launch" }
}

// Returns the processes that the user asked about.
fn wanted_processes(census: Census, options: Options) -> List<NodeId> {
  if not options.pids.is_empty() {
    return options.pids.map(pid => census.find(pid) else fail NoSuchProcess { pid })
  }

  user = if options.user is some(name) { Int(accounts.user_id(name)) } else { unix.Process.user() }
  var orphans = List<NodeId>()
  for at, process in census.processes {
    if process.user == user and census.parentage(at) is :adopted { orphans.push(at) }
  }

  orphans
}

// Returns the processes to look into, among which a clue is rare or common.
fn examined_processes(census: Census, wanted: [NodeId], is_only_wanted: Bool) -> List<Process> {
  if is_only_wanted { return census.with_descendants(wanted) }

  users = Set.of(wanted.map(at => census.processes[at].user))
  census.processes.filter(process => users.has(process.user))
}

fn list_launches(census: Census, tree: Tree, wanted: [NodeId], at_least: Threshold) -> Text {
  launches = cutting.around(cutting.launches(tree, at_least), wanted)
  listed = Set.of(launches.flat_map(launch => launch.processes))
  for at in wanted {
    if not listed.has(at) { fail InNoLaunch { pid: census.processes[at].pid } }
  }

  listing.list(tree, launches, procfs.read_boot_time())
}

fn explain(census: Census, options: Options) -> Text {
  wanted = wanted_processes(census, options)
  if wanted.is_empty() { return "This account has no orphaned processes.\n" }

  examined = examined_processes(census, wanted, options.only)
  traces = procfs.read_traces(examined, procfs.find_pipe_mount())
  tree = origins.reconstruct(census, traces)
  text = if options.launches {
    list_launches(census, tree, wanted, options.at_least else default_threshold)
  } else {
    drawing.draw(tree, wanted, procfs.read_boot_time())
  }

  text + drawing.gaps(traces)
}

const hidden_warning = """
  Some processes are hidden from you, so orphans may be missing, and a leader may not have vanished.
  """

fn report(options: Options) -> Text {
  own_pid = unix.Process.pid()
  processes = procfs.read_processes()
  others = processes.filter(process => process.pid != own_pid)
  for pid in options.reapers {
    // A reaper may be hidden from us, and then it's only known as a parent.
    is_parent = processes.any(process => process.parent == pid)
    if not is_parent and not others.any(process => process.pid == pid) {
      fail NoSuchProcess { pid }
    }
  }

  explanation = explain(Census.new(others, options.reapers), options)

  // Process 1 is always running, but the mount option hidepid hides it from other accounts.
  if processes.any(process => process.pid == 1) {
    explanation
  } else {
    explanation + hidden_warning
  }
}

fn main() -> u8 {
  options = cli.read<Options>("whence") catch e { return cli.report(e) }
  text = report(options) catch e { return io.report(1, "whence: {e}") }
  Console.print(text.trim_end())
  0
}
