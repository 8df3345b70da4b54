// Reads the processes from /proc, whose files are described in proc(5).
import exec { Exec }
import io
import ./environment { Numbering }
import ./process { Pid, PipeEnd, Process, Ticks, Traces }

pub data Malformed { file: Text }

pub Malformed is Shown {
  fn text(self) -> LogLine { "{@file} isn't in the format that Linux uses" }
}

const exiting_flag = 0x4
const kernel_thread_flag = 0x0020_0000
const no_login = 0xffff_ffff

data Stat {
  name: Text,
  started: Ticks,
  parent: Pid?,
  group: Pid?,
  session: Pid?,
  is_kernel_thread: Bool,
  is_zombie: Bool,
  is_exiting: Bool,  // This thread has begun to exit, or has finished. Others may still run.
}

// The name is in parentheses, and may itself hold any byte, so it ends at the last parenthesis.
fn parse_stat(stat: [u8]) -> Stat? {
  (_, some(from_name)) = stat.cut('(') else return none
  (name, some(rest)) = from_name.cut_last(')') else return none
  fields = rest.words().list()

  // proc(5) numbers the fields from 1, and the first after the name is the third.
  state = try fields.get(3 - 3)
  flags = try fields.get(9 - 3)?.to_int()
  threads = try fields.get(20 - 3)?.to_int()
  Stat {
    name: name.utf8_lossy(),
    parent: Pid.of(try fields.get(4 - 3)?.to_int()),
    group: Pid.of(try fields.get(5 - 3)?.to_int()),
    session: Pid.of(try fields.get(6 - 3)?.to_int()),
    is_kernel_thread: (flags & kernel_thread_flag) != 0,
    started: try Ticks.of(try fields.get(22 - 3)?.to_int()),
    // The state is the main thread's, which is still counted after it exits.
    is_zombie: state == "Z" and threads <= 1,
    is_exiting: state == "Z" or (flags & exiting_flag) != 0,
  }
}

// Returns the first word after a label, in a file with lines such as "Uid: 1000 1000".
fn labeled_word(file: [u8], label: Str) -> [u8]? {
  for line in file.split('\n') {
    if line.strip_prefix(label) is some(rest) { return rest.words().first() }
  }

  none
}

// This is for listing the processes, when a file that can't be understood is an error.
fn read_stat_or_fail(pid: Pid) -> Stat {
  parse_stat(io.read("/proc/{pid}/stat")) else fail Malformed { file: "/proc/{pid}/stat" }
}

// This is for a later look at a process or a thread, which may have gone by then. Returns none if
// the file is withheld or can't be understood.
fn read_stat_or_none(thread: Path) -> Stat? {
  parse_stat(try unless_withheld(() => io.read("{thread}/stat")))
}

fn read_real_user(pid: Pid) -> u32 {
  status = io.read("/proc/{pid}/status")
  if labeled_word(status, "Uid:")?.to_int() is some(id) and u32.of(id) is some(user) { return user }
  fail Malformed { file: "/proc/{pid}/status" }
}

// Returns none for a kernel thread, and if the ID went to another process while it was read.
fn read_process(pid: Pid) -> Process? {
  stat = read_stat_or_fail(pid)
  if stat.is_kernel_thread { return none }

  Stat { name, started, parent, group, session, is_zombie, .. } = take stat
  user = read_real_user(pid)
  process = Process { pid, name, started, parent, group, session, user, is_zombie }
  if read_stat_or_fail(pid).started == started { process } else { none }
}

// Leaves out the processes that exit meanwhile, and those that the mount option hidepid hides.
pub fn read_processes() -> List<Process> {
  var processes = List<Process>()
  for name in io.list_names("/proc") {
    pid = Pid.of(name.to_int() else continue) else continue
    process = read_process(pid) catch io.Error(e) {
      if e.reason is :missing | :denied or not io.exists("/proc/{pid}") { continue }
      fail e
    }

    if process is some(found) { processes.push(found) }
  }

  processes
}

pub fn read_boot_time() -> Moment {
  seconds = labeled_word(io.read("/proc/stat"), "btime ")?.to_int()
  if seconds is some(count) and Moment.checked_from_seconds(count) is some(booted) { return booted }
  fail Malformed { file: "/proc/stat" }
}

// Returns none if the file is out of reach: the process has exited, is stuck, or doesn't let us
// look. The kernel's "no such process", which a zombie gives too, arrives as `other`.
fn unless_withheld<T>(read: fn() -> T fails io.Error) -> T? {
  some(read()) catch e {
    if e.reason is :missing | :denied | :busy | :other { return none }
    fail e
  }
}

data Descriptor { number: Int, mount: Int, inode: u64 }

// Linux gives no inode here before version 5.14.
fn parse_descriptor(name: Str, fdinfo: [u8]) -> Descriptor? {
  Descriptor {
    number: try name.to_int(),
    mount: try labeled_word(fdinfo, "mnt_id:")?.to_int(),
    inode: try labeled_word(fdinfo, "ino:")?.to_u64(),
  }
}

// The links in fd/ would name the pipes, but the runtime doesn't read links in /proc.
fn read_descriptors(folder: Path) -> List<Descriptor> {
  io.list_names(folder).filter_map(name => {
    // It's missing if it was closed since the listing.
    fdinfo = io.read("{folder}/{name}") catch io.Error { reason: :missing, .. } { return none }

    parse_descriptor(name, fdinfo)
  })
}

// All pipes belong to one mount, which isn't listed anywhere. So this opens a pipe, and looks for
// two new descriptors with the same inode. Returns none if the kernel gives no inodes.
pub fn find_pipe_mount() -> Int? {
  before = Set.of(read_descriptors("/proc/self/fdinfo").map(open => (open.mount, open.inode)))
  pipe = Exec.pipe()
  if pipe is :failed(reason) { fail io.error("pipe", reason) }

  after = read_descriptors("/proc/self/fdinfo").group_by(open => (open.mount, open.inode))
  _ = take pipe
  for (mount, inode), ends in after {
    if ends.size >= 2 and not before.has((mount, inode)) { return mount }
  }

  none
}

fn read_pipes(thread: Path, pipe_mount: Int) -> List<PipeEnd> {
  pipes = read_descriptors("{thread}/fdinfo").filter(open => open.mount == pipe_mount)
  pipes.map(open => PipeEnd { descriptor: open.number, inode: open.inode })
}

// A kernel without auditing has no such file.
fn read_login(pid: Pid) -> u32? {
  login = try (try unless_withheld(() => io.read("/proc/{pid}/sessionid"))).to_int()
  if login == no_login { none } else { u32.of(login) }
}

// What one thread shows of its process. Once it begins to exit, it seems to have no pipes, and on
// older kernels no variables. So this only counts if the thread is seen running afterward.
data View { environ: List<u8>? = none, pipes: List<PipeEnd>? = none }

fn read_view(thread: Path, pipe_mount: Int?) -> View {
  var view = View { environ: unless_withheld(() => io.read("{thread}/environ")) }
  if pipe_mount is some(mount) {
    view.pipes = unless_withheld(() => read_pipes(thread, mount))
  }

  view
}

fn read_running_thread(pid: Pid, pipe_mount: Int?) -> View {
  for name in unless_withheld(() => io.list_names("/proc/{pid}/task")) else [] {
    thread: Path = "/proc/{pid}/task/{name}"
    view = read_view(thread, pipe_mount)
    if read_stat_or_none(thread) is some(stat) and not stat.is_exiting { return view }
  }

  View {}
}

pub fn read_traces(processes: [Process], pipe_mount: Int?) -> Map<Pid, Traces> {
  var numbering = Numbering.new(), all_traces = Map<Pid, Traces>()
  for process in processes {
    pid = process.pid
    login = read_login(pid)

    // A process's own folder shows its main thread, which others may outlive.
    folder: Path = "/proc/{pid}"
    var view = read_view(folder, pipe_mount), stat = read_stat_or_none(folder)
    if stat?.is_exiting == true and not process.is_zombie {
      view = read_running_thread(pid, pipe_mount)
      stat = read_stat_or_none(folder)
    }

    // What we read may be about a new process with the same ID. The environment is numbered after
    // that's ruled out, so that no variable is said to be in the wrong process.
    all_traces[pid] = if stat?.started == process.started {
      variables = if view.environ is some(entries) { numbering.parse(pid, entries) } else { none }
      Traces { login, variables, pipes: view.pipes }
    } else {
      Traces {}
    }
  }

  all_traces
}
