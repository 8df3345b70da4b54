import cli
import io
import unix
import ./census { Census }
import ./drawing
import ./origins
import ./process { Pid }
import ./procfs
import ./tree { NodeId }

// Draws the likely origins of an account's orphaned processes.
data Options {
  reapers: List<Pid>,  // a process that adopts orphans, if it isn't recognized as one
}

Options is cli.Cli { reapers as "--reaper PID" }

fn orphans_of(census: Census, user: Int) -> List<NodeId> {
  var orphans = List<NodeId>()
  for at, process in census.processes {
    if process.user == user and census.parentage(at) is :adopted { orphans.push(at) }
  }

  orphans
}

fn report(options: Options) -> Text {
  census = Census.new(procfs.read_processes(), options.reapers)
  wanted = orphans_of(census, unix.Process.user())
  if wanted.is_empty() { return "This account has no orphaned processes.\n" }

  drawing.draw(origins.reconstruct(census), wanted, procfs.read_boot_time())
}

fn main() -> u8 {
  options = cli.read<Options>("whence") catch e { return cli.report(e) }
  text = report(options) catch e { return io.report(1, "whence: {e}") }
  Console.print(text.trim_end())
  0
}
