import system { FakeDisk }
import ./fake_proc { stat_line, status_lines }

with Fs, Disk, FileInfo, FileControl = FakeDisk.new()

fn write(path: Str, contents: [u8]) { Fs.files[path] = copy contents }

fn add_process(pid: Int, flags: Int = 0) {
  write("/proc/{pid}/stat", stat_line(pid, "worker", parent: 1, session: 0, started: 500, flags))
  write("/proc/{pid}/status", status_lines(user: 1000))
}

fn pids_read() -> List<Pid> { read_processes().map(process => process.pid) }

test "a process is read from its files" {
  add_process(20)
  write("/proc/uptime", "1.0 2.0\n")
  expect read_processes() == [
    Process {
      pid: 20,
      name: "worker",
      started: 500,
      parent: 1,
      group: 20,
      session: none,
      user: 1000,
    },
  ]
}

test "a name can't pass for other fields" {
  name = each("", "a b", ") R 7 7 7 (", "((", "two\nlines")
  stat = parse_stat(stat_line(20, name, parent: 3, session: 4, started: 5))
  expect stat
    == Stat { name, started: 5, parent: 3, group: 20, session: 4, is_kernel_thread: false }
}

test "no stat file makes the parser panic" (stat: List<u8>) { _ = parse_stat(stat) }

test "kernel threads, and processes that exit or are hidden, are left out" {
  for pid in [20, 21, 22] { add_process(pid) }
  add_process(2, flags: 0x0020_8040)
  _ = Fs.files.swap_remove("/proc/21/status")
  Fs.denied = ["/proc/22/stat"]
  expect pids_read() == [20]
}

test "a process whose ID is reused while it's read is left out" {
  add_process(20)
  Fs.read.answer_next(:ok(copy stat_line(20, "earlier", parent: 1, session: 0, started: 7).bytes))
  expect pids_read() == []
}

test "any other trouble with a process is a failure" {
  add_process(20)
  Fs.read.answer_next(:failed(:too_many))
  expect pids_read() fails io.Error { reason: :too_many, .. }

  write("/proc/20/stat", "20 (worker) S 1")
  expect pids_read() fails Malformed { file: "/proc/20/stat" }
}
