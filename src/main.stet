import cli
import io
import printf
import unix
import ./census { Census }
import ./origins
import ./procfs

// Lists the orphans of your account.
data Options {}

Options is cli.Cli

fn run() {
  user = unix.Process.user()
  for node in origins.reconstruct(Census.new(procfs.read_processes(), [])).nodes {
    if node is :orphan(process) and process.user == user {
      Console.print("{process.pid} {printf.replace_control_chars(process.name)}")
    }
  }
}

fn main() -> u8 {
  _ = cli.read<Options>("whence") catch e { return cli.report(e) }
  run() catch e { return io.report(1, "whence: {e}") }

  0
}
