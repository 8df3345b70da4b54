// Writes the files of a made-up /proc.
import ./process { PipeEnd, Process }

pub const pipe_mount = 15

// Linux gives a process the state of its main thread, and counts that thread even after it exits.
pub data Threads { main_state: Char = 'S', others: Size = 0 }

pub fn stat_line(
  pid: Int,
  name: Str,
  parent: Int,
  session: Int,
  started: Int,
  flags: Int = 0x40_0000,
  group: Int? = none,  // By default, it has one of its own.
  threads: Threads = Threads {},
) -> Text {
  ids = "{parent} {group else pid} {session}"
  count = threads.others + 1
  "{pid} ({name}) {threads.main_state} {ids} 0 -1 {flags} 9 0 0 0 0 0 0 0 20 0 {count} 0 {started} 31 4\n"
}

// The user given is the real one. The effective one differs, as in a set-user-ID program.
pub fn status_lines(user: Int) -> Text { "Name:\tUid: 7\nUid:\t{user}\t55\t55\t55\nGid:\t9\n" }

pub fn fdinfo_lines(mount: Int, inode: Int) -> Text {
  "pos:\t0\nflags:\t01\nmnt_id:\t{mount}\nino:\t{inode}\n"
}

// All that /proc says about a process. A list is none if it can't be read. Its `threads` decide
// whether it's read as a zombie.
pub data Record {
  process: Process,
  login: u32? = none,
  environment: List<Text>? = none,
  pipes: List<PipeEnd>? = none,
  threads: Threads = Threads {},
}

pub fn environ(entries: [Text]) -> Text { entries.map(entry => "{entry}\u{0}").join("") }

// Returns the name and the text of each file in the process's folder.
pub fn Record.files(self) -> List<(Text, Text)> {
  Process { pid, name, started, parent, group, session, user, .. } = @process
  var files: List<(Text, Text)> = [
    (
      "stat",
      stat_line(
        pid,
        name,
        parent else 0,
        session else 0,
        started,
        group: group else 0,
        threads: @threads,
      ),
    ),
    ("status", status_lines(user)),
    ("sessionid", "{@login else 0xffff_ffff}"),
  ]

  if @environment is some(entries) { files.push(("environ", environ(entries))) }
  if @pipes is some(ends) {
    // They all have one file open too, which is no clue.
    files.push(("fdinfo/9", fdinfo_lines(mount: 30, inode: 1)))
    for end in ends {
      files.push(("fdinfo/{end.descriptor}", fdinfo_lines(pipe_mount, Int(end.inode))))
    }
  }

  files
}
