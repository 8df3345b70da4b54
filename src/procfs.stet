// Reads the processes from /proc, whose files are described in proc(5).
import exec { Exec }
import io
import ./environment { Numbering }
import ./process { Pid, PipeEnd, Process, Ticks, Traces }

pub data Malformed { file: Text }

pub Malformed is Shown {
  fn text(self) -> LogLine { "{@file} isn't in the format that Linux uses" }
}

const kernel_thread_flag = 0x0020_0000
const no_login = 0xffff_ffff

data Stat {
  name: Text,
  started: Ticks,
  parent: Pid?,
  group: Pid?,
  session: Pid?,
  is_kernel_thread: Bool,
  is_zombie: Bool,
}

// The name is in parentheses, and may itself hold any byte, so it ends at the last parenthesis.
fn parse_stat(stat: [u8]) -> Stat? {
  (_, some(from_name)) = stat.cut('(') else return none
  (name, some(rest)) = from_name.cut_last(')') else return none
  fields = rest.words().list()

  // proc(5) numbers the fields from 1, and the first after the name is the third.
  state = try fields.get(3 - 3)
  threads = try fields.get(20 - 3)?.to_int()
  Stat {
    name: name.utf8_lossy(),
    parent: Pid.of(try fields.get(4 - 3)?.to_int()),
    group: Pid.of(try fields.get(5 - 3)?.to_int()),
    session: Pid.of(try fields.get(6 - 3)?.to_int()),
    is_kernel_thread: ((try fields.get(9 - 3)?.to_int()) & kernel_thread_flag) != 0,
    started: try Ticks.of(try fields.get(22 - 3)?.to_int()),
    // The state is the main thread's, which is still counted after it exits.
    is_zombie: state == "Z" and threads <= 1,
  }
}

// Returns the first word after a label, in a file with lines such as "Uid: 1000 1000".
fn labeled_word(file: [u8], label: Str) -> [u8]? {
  for line in file.split('\n') {
    if line.strip_prefix(label) is some(rest) { return rest.words().first() }
  }

  none
}

fn read_stat(pid: Pid) -> Stat {
  parse_stat(io.read("/proc/{pid}/stat")) else fail Malformed { file: "/proc/{pid}/stat" }
}

fn read_real_user(pid: Pid) -> u32 {
  status = io.read("/proc/{pid}/status")
  if labeled_word(status, "Uid:")?.to_int() is some(id) and u32.of(id) is some(user) { return user }
  fail Malformed { file: "/proc/{pid}/status" }
}

// Returns none for a kernel thread, and if the ID went to another process while it was read.
fn read_process(pid: Pid) -> Process? {
  Stat { name, started, parent, group, session, is_kernel_thread, is_zombie } = read_stat(pid)
  if is_kernel_thread { return none }

  user = read_real_user(pid)
  process = Process { pid, name, started, parent, group, session, user, is_zombie }
  if read_stat(pid).started == started { process } else { none }
}

// Leaves out the processes that exit meanwhile, and those that the mount option hidepid hides.
pub fn read_processes() -> List<Process> {
  var processes = List<Process>()
  for name in io.list_names("/proc") {
    pid = Pid.of(name.to_int() else continue) else continue
    process = read_process(pid) catch io.Error(e) {
      if e.reason is :missing | :denied or not io.exists("/proc/{pid}") { continue }
      fail e
    }

    if process is some(found) { processes.push(found) }
  }

  processes
}

pub fn read_boot_time() -> Moment {
  seconds = labeled_word(io.read("/proc/stat"), "btime ")?.to_int()
  if seconds is some(count) and Moment.checked_from_seconds(count) is some(booted) { return booted }
  fail Malformed { file: "/proc/stat" }
}

// Returns none if the file is out of reach: the process has exited, is stuck, or doesn't let us
// look. The kernel's "no such process", which a zombie gives too, arrives as `other`.
fn unless_withheld<T>(read: fn() -> T fails io.Error) -> T? {
  some(read()) catch e {
    if e.reason is :missing | :denied | :busy | :other { return none }
    fail e
  }
}

data Descriptor { number: Int, mount: Int, inode: u64 }

// Linux gives no inode here before version 5.14.
fn parse_descriptor(name: Str, fdinfo: [u8]) -> Descriptor? {
  Descriptor {
    number: try name.to_int(),
    mount: try labeled_word(fdinfo, "mnt_id:")?.to_int(),
    inode: try labeled_word(fdinfo, "ino:")?.to_u64(),
  }
}

// The links in fd/ would name the pipes, but the runtime doesn't read links in /proc.
fn read_descriptors(folder: Path) -> List<Descriptor> {
  io.list_names(folder).filter_map(name => {
    // It's missing if it was closed since the listing.
    fdinfo = io.read("{folder}/{name}") catch io.Error { reason: :missing, .. } { return none }

    parse_descriptor(name, fdinfo)
  })
}

// All pipes belong to one mount, which isn't listed anywhere. So this opens a pipe, and looks for
// two new descriptors with the same inode. Returns none if the kernel gives no inodes.
pub fn find_pipe_mount() -> Int? {
  before = Set.of(read_descriptors("/proc/self/fdinfo").map(open => (open.mount, open.inode)))
  pipe = Exec.pipe()
  if pipe is :failed(reason) { fail io.error("pipe", reason) }

  after = read_descriptors("/proc/self/fdinfo").group_by(open => (open.mount, open.inode))
  _ = take pipe
  for (mount, inode), ends in after {
    if ends.size >= 2 and not before.has((mount, inode)) { return mount }
  }

  none
}

fn read_pipes(pid: Pid, pipe_mount: Int) -> List<PipeEnd> {
  pipes = read_descriptors("/proc/{pid}/fdinfo").filter(open => open.mount == pipe_mount)
  pipes.map(open => PipeEnd { descriptor: open.number, inode: open.inode })
}

// A kernel without auditing has no such file.
fn read_login(pid: Pid) -> u32? {
  login = try (try unless_withheld(() => io.read("/proc/{pid}/sessionid"))).to_int()
  if login == no_login { none } else { u32.of(login) }
}

pub fn read_traces(processes: [Process], pipe_mount: Int?) -> Map<Pid, Traces> {
  var numbering = Numbering.new(), all_traces = Map<Pid, Traces>()
  for process in processes {
    pid = process.pid
    var traces = Traces { login: read_login(pid) }
    environ = unless_withheld(() => io.read("/proc/{pid}/environ"))
    if pipe_mount is some(mount) { traces.pipes = unless_withheld(() => read_pipes(pid, mount)) }

    // The environment is numbered last, so that no variable is said to be in the wrong process.
    if not is_still_running(process) {
      traces = Traces {}
    } else if environ is some(entries) {
      traces.variables = numbering.parse(pid, entries)
    }

    all_traces[pid] = traces
  }

  all_traces
}

// If it isn't, what we read may be about a new process with the same ID.
fn is_still_running(process: Process) -> Bool {
  stat = unless_withheld(() => io.read("/proc/{process.pid}/stat")) else return false
  parse_stat(stat)?.started == process.started
}
