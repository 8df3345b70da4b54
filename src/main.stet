import cli
import io
import printf
import unix
import ./procfs

// Lists the processes of your account.
data Options {}

Options is cli.Cli

fn run() {
  user = unix.Process.user()
  for process in procfs.read_processes() {
    if process.user == user {
      Console.print("{process.pid} {printf.replace_control_chars(process.name)}")
    }
  }
}

fn main() -> u8 {
  _ = cli.read<Options>("whence") catch e { return cli.report(e) }
  run() catch e { return io.report(1, "whence: {e}") }

  0
}
