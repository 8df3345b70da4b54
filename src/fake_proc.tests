// Writes the files of a made-up /proc.
import ./process { PipeEnd, Process }

pub const pipe_mount = 15

// Linux gives a process the state of its main thread, and counts that thread even after it exits.
pub data Threads { main_state: Char = 'S', others: Size = 0 }

pub const zombie_threads = Threads { main_state: 'Z' }

pub fn stat_line(
  pid: Int,
  name: Str,
  parent: Int,
  session: Int,
  started: Int,
  flags: Int = 0x40_0000,
  group: Int? = none,  // By default, it has one of its own.
  threads: Threads = Threads {},
) -> Text {
  ids = "{parent} {group else pid} {session}"
  count = threads.others + 1
  "{pid} ({name}) {threads.main_state} {ids} 0 -1 {flags} 9 0 0 0 0 0 0 0 20 0 {count} 0 {started} 31 4\n"
}

// The user given is the real one. The effective one differs, as in a set-user-ID program.
pub fn status_lines(user: Int) -> Text { "Name:\tUid: 7\nUid:\t{user}\t55\t55\t55\nGid:\t9\n" }

pub fn fdinfo_lines(mount: Int, inode: Int) -> Text {
  "pos:\t0\nflags:\t01\nmnt_id:\t{mount}\nino:\t{inode}\n"
}

// All that /proc says about a process. A list is none if it can't be read.
pub data Record {
  process: Process,
  login: u32? = none,
  environment: List<Text>? = none,
  pipes: List<PipeEnd>? = none,
  threads: Threads = Threads {},
} where not process.is_zombie, "make a zombie by its threads, as Linux does"

pub fn Record.is_zombie(self) -> Bool { @threads == zombie_threads }

// Returns the process as the program should read it from /proc, for tests that skip the reading.
pub fn Record.as_read(self) -> Process { Process { ..@process, is_zombie: @is_zombie() } }

// Returns the text of a process's environ file.
pub fn environ(entries: [Text]) -> Text { entries.map(entry => "{entry}\u{0}").join("") }

// Returns the name and the text of each file in the process's folder.
pub fn Record.files(self) -> List<(Text, Text)> {
  Threads { main_state, others } = @threads
  var files: List<(Text, Text)> = [
    ("status", status_lines(@process.user)),
    ("sessionid", "{@login else 0xffff_ffff}"),
  ]

  for folder in @main_folders() {
    files.push(("{folder}stat", @stat(@process.pid, main_state)))
    if not @is_outlived() { files.append(@inherited(folder)) }
  }

  for at in 0..others {
    id = @process.pid * 100 + at
    files.push(("task/{id}/stat", @stat(id, 'S')))
    files.append(@inherited("task/{id}/"))
  }

  files
}

// A thread that has exited has no environment, and its descriptors are listed as an empty folder.
pub fn Record.empty_folders(self) -> List<Text> {
  if @is_outlived() { @main_folders().map(folder => "{folder}fdinfo") } else { [] }
}

fn Record.is_outlived(self) -> Bool { @threads.main_state == 'Z' and @threads.others > 0 }

// The process's own folder shows its main thread too.
fn Record.main_folders(self) -> List<Text> { ["", "task/{@process.pid}/"] }

fn Record.stat(self, thread: Int, state: Char) -> Text {
  Process { name, started, parent, group, session, .. } = @process
  threads = Threads { ..@threads, main_state: state }
  stat_line(
    thread,
    name,
    parent else 0,
    session else 0,
    started,
    group: group else 0,
    threads: threads,
  )
}

fn Record.inherited(self, folder: Str) -> List<(Text, Text)> {
  var files = List<(Text, Text)>()
  if @environment is some(entries) { files.push(("{folder}environ", environ(entries))) }
  if @pipes is some(ends) {
    // They all have one file open too, which is no clue.
    files.push(("{folder}fdinfo/9", fdinfo_lines(mount: 30, inode: 1)))
    for end in ends {
      files.push(("{folder}fdinfo/{end.descriptor}", fdinfo_lines(pipe_mount, Int(end.inode))))
    }
  }

  files
}
