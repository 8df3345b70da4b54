// Runs the real main on a simulated machine, with a made-up /proc. The tests that do so are in
// end_to_end/, which has a file for each topic. The rules that they cite are those in NOTES.md.
import exec { Exec }
import system { At, Fs }
import unix { FakeProcess }
import server/scenarios { CommandResult, main_host, run_command, write_file }
import ./fake_proc { Record, fdinfo_lines, pipe_mount }
import ./end_to_end/scenes { bare, launch_time }

pub const own_pid = 4242

// Hides the program's own descriptors until it has opened its pipe.
type OwnDescriptors { earlier_pipes: Int }

OwnDescriptors is Fs {
  fn list(self, at: At) -> Fs.list {
    is_own = at is :path(path) and "{path}" == "/proc/self/fdinfo"
    if is_own and Exec.pipe.calls.size == @earlier_pipes { :ok([]) } else { Fs.list(at) }
  }

  forward begin,
    read,
    write,
    list_with_stat,
    stat_path,
    prefetch,
    mkdir,
    mkdir_above,
    rename,
    remove
}

fn main_with_own_descriptors() -> u8 {
  with unix.Process = FakeProcess { own_pid } {
    with Fs = OwnDescriptors { earlier_pipes: Exec.pipe.calls.size } { main() }
  }
}

pub fn with_empty_proc(scene: fn()) {
  own_pipe = fdinfo_lines(pipe_mount, inode: 9999)
  scenarios.run(
    main_with_own_descriptors,
    autostart: false,
    files: [
      ("/proc/stat", "cpu 1 2\nbtime 1800000000\n"),
      ("/proc/self/fdinfo/3", own_pipe),
      ("/proc/self/fdinfo/4", own_pipe),
    ],
    scene,
  )
}

pub fn with_machine(scene: fn()) {
  with_empty_proc(() => {
    add_records([bare(1, "init", parent: none, session: 1, user: 9)])
    scene()
  })
}

pub fn add_records(records: [Record]) {
  for record in records {
    folder = "/proc/{record.process.pid}"
    main_host().edit_disk(disk => {
      disk.files.retain((path, _) => not path.starts_with("{folder}/"))
      for name in record.empty_folders() { disk.folders["{folder}/{name}"] = true }
    })

    for (name, text) in record.files() { write_file("{folder}/{name}", text) }
  }
}

// Gives whence its own entry in /proc.
pub fn add_whence(parent: Pid, session: Pid?) {
  add_records([bare(own_pid, "whence", parent, session)])
}

// Runs the program with --only on all of these processes.
pub fn run_on(records: [Record], options: Str) -> CommandResult {
  add_records(records)
  run_command("{options} --only {records.map(record => "{record.process.pid}").join(" ")}")
}

pub fn report_on(records: [Record], options: Str = "") -> Text {
  run = run_on(records, options)
  expect run.exit_code == 0 and run.stderr == ""
  run.stdout
}

// Returns the IDs of the processes that a command draws.
pub fn drawn_pids(arguments: Str) -> List<Int> {
  run = run_command(arguments)
  expect run.exit_code == 0 and run.stderr == ""
  run.stdout.lines().filter_map(line => {
    (before, some(_)) = line.cut('"') else return none
    before.words().last()?.to_int()
  })
}

pub fn link_options(links: [StatedLink]) -> Text {
  links.map(link => " --link {link.origin}:{link.orphan}").join("")
}

pub fn headings(list: Str) -> List<Text> {
  list.lines().filter(line => line.starts_with("launch ")).map(line => "{line}")
}

// The drawing begins with a launcher of these orphans, and of nothing else.
pub fn has_one_launcher(report: Str, pids: [Int]) -> Bool {
  lines = pids.map(pid => {
    corner = if pid == pids.last() { "└" } else { "├" }
    "{corner}╌[1]╌ {pid} \"p\"  orphan, started {launch_time}\n"
  })

  report.starts_with("(vanished launcher 1)  started by {launch_time}\n{lines.join("")}\n")
}

pub const hidden_note =
  "Some processes are hidden from you, so orphans may be missing, and a leader "
    + "may not have vanished.\n"

pub const tie = "TIE: one of 2 equally supported origins"

pub fn refused(message: Str) -> CommandResult {
  CommandResult { exit_code: 1, stderr: "whence: {message}\n" }
}

pub fn not_found(pid: Int) -> Text { "there's no process {pid} that you can see" }

pub fn too_young(origin: Int, orphan: Int) -> Text {
  "process {origin} didn't start before process {orphan}'s session"
}

pub fn given(pids: [Int], stderr: Str = "") -> CommandResult {
  CommandResult { stdout: pids.map(pid => "{pid}\n").join(""), stderr }
}

pub fn left_out(pid: Int, reason: Str) -> Text { "whence: left out {pid} ({reason})\n" }

pub fn separate(pids: [Int]) -> Text { pids.map(pid => left_out(pid, "separate launch")).join("") }
