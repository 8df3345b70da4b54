// Reads the processes from /proc, whose files are described in proc(5).
import io
import ./process { Pid, Process, Ticks }

pub data Malformed { file: Text }

pub Malformed is Shown {
  fn text(self) -> LogLine { "{@file} isn't in the format that Linux uses" }
}

const kernel_thread_flag = 0x0020_0000

data Stat {
  name: Text,
  started: Ticks,
  parent: Pid?,
  group: Pid?,
  session: Pid?,
  is_kernel_thread: Bool,
}

// The name is in parentheses, and may itself hold any byte, so it ends at the last parenthesis.
fn parse_stat(stat: [u8]) -> Stat? {
  (_, some(from_name)) = stat.cut('(') else return none
  (name, some(rest)) = from_name.cut_last(')') else return none
  fields = rest.words().list()

  // proc(5) numbers the fields from 1, and the first after the name is the third.
  Stat {
    name: name.utf8_lossy(),
    parent: Pid.of(try fields.get(4 - 3)?.to_int()),
    group: Pid.of(try fields.get(5 - 3)?.to_int()),
    session: Pid.of(try fields.get(6 - 3)?.to_int()),
    is_kernel_thread: ((try fields.get(9 - 3)?.to_int()) & kernel_thread_flag) != 0,
    started: try Ticks.of(try fields.get(22 - 3)?.to_int()),
  }
}

// Returns the first word after a label, in a file with lines such as "Uid: 1000 1000".
fn labeled_word(file: [u8], label: Str) -> [u8]? {
  for line in file.split('\n') {
    if line.strip_prefix(label) is some(rest) { return rest.words().first() }
  }

  none
}

fn read_stat(pid: Pid) -> Stat {
  parse_stat(io.read("/proc/{pid}/stat")) else fail Malformed { file: "/proc/{pid}/stat" }
}

fn read_real_user(pid: Pid) -> u32 {
  status = io.read("/proc/{pid}/status")
  if labeled_word(status, "Uid:")?.to_int() is some(id) and u32.of(id) is some(user) { return user }
  fail Malformed { file: "/proc/{pid}/status" }
}

// Returns none for a kernel thread, and if the ID went to another process while it was read.
fn read_process(pid: Pid) -> Process? {
  Stat { name, started, parent, group, session, is_kernel_thread } = read_stat(pid)
  if is_kernel_thread { return none }

  process = Process { pid, name, started, parent, group, session, user: read_real_user(pid) }
  if read_stat(pid).started == started { process } else { none }
}

// Leaves out the processes that exit meanwhile, and those that the mount option hidepid hides.
pub fn read_processes() -> List<Process> {
  var processes = List<Process>()
  for name in io.list_names("/proc") {
    pid = Pid.of(name.to_int() else continue) else continue
    process = read_process(pid) catch io.Error(e) {
      if e.reason is :missing | :denied or not io.exists("/proc/{pid}") { continue }
      fail e
    }

    if process is some(found) { processes.push(found) }
  }

  processes
}

pub fn read_boot_time() -> Moment {
  seconds = labeled_word(io.read("/proc/stat"), "btime ")?.to_int()
  if seconds is some(count) and Moment.checked_from_seconds(count) is some(booted) { return booted }
  fail Malformed { file: "/proc/stat" }
}
