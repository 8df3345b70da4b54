import system { At, FakeDisk }
import ./environment { Variable }
import ./fake_proc { Threads, environ, fdinfo_lines, stat_line, status_lines }

with Fs, Disk, FileInfo, FileControl = FakeDisk.new()

fn write(path: Str, contents: [u8]) { Fs.files[path] = copy contents }

fn add_process(pid: Int, flags: Int = 0) {
  write("/proc/{pid}/stat", stat_line(pid, "worker", parent: 1, session: 0, started: 500, flags))
  write("/proc/{pid}/status", status_lines(user: 1000))
}

fn pids_read() -> List<Pid> { read_processes().map(process => process.pid) }

test "a process is read from its files" {
  add_process(20)
  write("/proc/uptime", "1.0 2.0\n")
  expect read_processes() == [
    Process {
      pid: 20,
      name: "worker",
      started: 500,
      parent: 1,
      group: 20,
      session: none,
      user: 1000,
    },
  ]
}

test "a name can't pass for other fields" {
  name = each("", "a b", ") R 7 7 7 (", "((", "two\nlines")
  stat = parse_stat(stat_line(20, name, parent: 3, session: 4, started: 5))
  expect stat == Stat {
    name,
    started: 5,
    parent: 3,
    group: 20,
    session: 4,
    is_kernel_thread: false,
    is_zombie: false,
    is_exiting: false,
  }
}

const real_stat = "14282 (sleep) S 13936 13936 1441 0 -1 4194304 179 0 0 0 0 0 0 0 20 0 1 0 87545 "
  + "2990080 425 18446744073709551615 94174981955584 94174981973513 140733206339504 0 0 0 0 6 0 1 "
  + "0 0 17 2 0 0 0 0 0 94174981987600 94174981988864 94175437037568 140733206341957 "
  + "140733206341965 140733206341965 140733206343657 0\n"

test "files from a real /proc are understood" {
  expect parse_stat(real_stat) == Stat {
    name: "sleep",
    started: 87_545,
    parent: 13_936,
    group: 13_936,
    session: 1441,
    is_kernel_thread: false,
    is_zombie: false,
    is_exiting: false,
  }

  expect parse_descriptor("0", "pos:\t0\nflags:\t0100000\nmnt_id:\t20\nino:\t455504\n")
    == Descriptor { number: 0, mount: 20, inode: 455_504 }
}

test "no stat file makes the parser panic" (stat: List<u8>) { _ = parse_stat(stat) }

test "kernel threads, and processes that exit or are hidden, are left out" {
  for pid in [20, 21, 22] { add_process(pid) }
  add_process(2, flags: 0x0020_8040)
  _ = Fs.files.swap_remove("/proc/21/status")
  Fs.denied = ["/proc/22/stat"]
  expect pids_read() == [20]
}

test "a process whose ID is reused while it's read is left out" {
  add_process(20)
  Fs.read.answer_next(:ok(copy stat_line(20, "earlier", parent: 1, session: 0, started: 7).bytes))
  expect pids_read() == []
}

test "any other trouble with a process is a failure" {
  add_process(20)
  Fs.read.answer_next(:failed(:too_many))
  expect pids_read() fails io.Error { reason: :too_many, .. }

  write("/proc/20/stat", "20 (worker) S 1")
  expect pids_read() fails Malformed { file: "/proc/20/stat" }
}

fn add_traces(pid: Int) {
  write("/proc/{pid}/sessionid", "42")
  write("/proc/{pid}/environ", environ(["TOKEN=secret"]))
  write("/proc/{pid}/fdinfo/1", fdinfo_lines(mount: 15, inode: 700))
  write("/proc/{pid}/fdinfo/2", fdinfo_lines(mount: 30, inode: 701))
}

test "a process's login, variables and pipes are read" {
  add_process(20)
  add_traces(20)
  expect read_traces(read_processes(), pipe_mount: 15).get(20) == Traces {
    login: 42,
    variables: [Variable { holder: 20, position: 1 }],
    pipes: [PipeEnd { descriptor: 1, inode: 700 }],
  }
}

test "what's withheld is unknown, and not empty" {
  add_process(20)
  add_traces(20)
  write("/proc/20/sessionid", "4294967295")
  Fs.denied = ["/proc/20/environ", "/proc/20/fdinfo/1"]
  expect read_traces(read_processes(), pipe_mount: 15).get(20) == Traces {}
}

test "a process isn't given the traces of a later one with its ID" {
  add_process(20)
  processes = read_processes()
  write("/proc/20/stat", stat_line(20, "later", parent: 1, session: 0, started: 900))
  add_traces(20)
  expect read_traces(processes, pipe_mount: 15).get(20) == Traces {}
}

test "a variable isn't said to be in a process whose ID was reused" {
  for pid in [20, 21] { add_process(pid) }
  processes = read_processes()
  write("/proc/20/stat", stat_line(20, "later", parent: 1, session: 0, started: 900))
  for pid in [20, 21] { add_traces(pid) }
  expect read_traces(processes, pipe_mount: 15).get(21)?.variables
    == [Variable { holder: 21, position: 1 }]
}

test "an environment that takes too long to read is unknown" {
  add_process(20)
  add_traces(20)
  processes = read_processes()
  Fs.read.answer_next(:failed(:missing))
  Fs.read.answer_next(:timed_out)
  traces = read_traces(processes, pipe_mount: 15)
  expect traces.get(20) == Traces { pipes: [PipeEnd { descriptor: 1, inode: 700 }] }
}

type Calls = Int where 0 <= it <= 24

// A thread begins to exit after some calls to /proc, and takes some more to finish.
data Exit { after: Calls, takes: Calls }

// One that's exiting has let go of its memory and its descriptors, though its state is still R.
type Phase = running | exiting | exited

// Shows threads 20 to 22 of process 20 as they exit. The first is its main one. Older kernels give
// an empty environment for a thread that has none.
type ExitingThreads { exits: [Exit?; 3], is_old_kernel: Bool, calls: Size = 0 }

fn ExitingThreads.phase(self, thread: Int) -> Phase {
  Exit { after, takes } = @exits[thread - 20] else return :running
  if @calls <= after { :running } else if @calls <= after + takes { :exiting } else { :exited }
}

// Only the main thread is still shown after it has exited.
fn ExitingThreads.shown(self) -> List<Int> {
  [20, 21, 22].filter(thread => thread == 20 or @phase(thread) is not :exited)
}

// Counts a call. Returns the thread that it's about, and the rest of its path.
fn ExitingThreads.visit(edit self, at: At) -> (Int, Text) {
  @calls += 1
  :path(path) = at else panic("it's read by name")
  name = "{"{path}".trim_prefix("/proc/20/")}"
  (digits, some(rest)) = name.trim_prefix("task/").cut('/') else return (20, name)
  if digits.to_int() is some(thread) { (thread, "{rest}") } else { (20, name) }
}

fn ExitingThreads.stat(self, thread: Int) -> Text {
  stat_line(
    thread,
    "worker",
    parent: 1,
    session: 0,
    started: 500 + thread - 20,
    flags: if @phase(thread) is :running { 0x40_0040 } else { 0x40_0044 },
    threads: Threads {
      main_state: if @phase(thread) is :exited { 'Z' } else { 'R' },
      others: @shown().size - 1,
    },
  )
}

ExitingThreads is Fs {
  fn read(edit self, at: At, _max_bytes: Int) -> Fs.read {
    (thread, name) = @visit(at)
    if not @shown().has(thread) { return :failed(:missing) }

    is_running = @phase(thread) is :running
    text: Text = match name {
      "stat" => @stat(thread)
      "environ" if is_running => environ(["TOKEN=secret"])
      "environ" if @is_old_kernel => ""
      "fdinfo/0" | "fdinfo/1" if is_running => fdinfo_lines(mount: 15, inode: 700)
      else => return :failed(:missing)
    }

    :ok(text.into_bytes())
  }

  fn list(edit self, at: At) -> Fs.list {
    (thread, name) = @visit(at)
    if name == "task" { return :ok(@shown().map(id => "{id}")) }
    if not @shown().has(thread) { return :failed(:missing) }
    if @phase(thread) is :running { :ok(["0", "1"]) } else { :ok([]) }
  }

  forward begin, write, list_with_stat, stat_path, prefetch, mkdir, mkdir_above, rename, remove
}

test "whenever threads exit, a process's clues are all read, or else are unknown" (
  exits: [Exit?; 3],
  is_old_kernel: Bool,
) {
  add_process(20)
  processes = read_processes()
  whole = Traces {
    variables: [Variable { holder: 20, position: 1 }],
    pipes: [PipeEnd { descriptor: 0, inode: 700 }, PipeEnd { descriptor: 1, inode: 700 }],
  }

  with Fs = ExitingThreads { exits, is_old_kernel } {
    found = read_traces(processes, pipe_mount: 15)[20]
    expect found == whole or (found == Traces {} and not exits.has(none))
  }
}
