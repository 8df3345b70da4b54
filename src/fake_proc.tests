// Writes the files of a made-up /proc.

pub fn stat_line(
  pid: Int,
  name: Str,
  parent: Int,
  session: Int,
  started: Int,
  flags: Int = 0x40_0000,
) -> Text {
  "{pid} ({name}) S {parent} {pid} {session} 0 -1 {flags} 9 0 0 0 0 0 0 0 20 0 1 0 {started} 31 4\n"
}

// The user given is the real one. The effective one differs, as in a set-user-ID program.
pub fn status_lines(user: Int) -> Text { "Name:\tUid: 7\nUid:\t{user}\t55\t55\t55\nGid:\t9\n" }

pub fn fdinfo_lines(mount: Int, inode: Int) -> Text {
  "pos:\t0\nflags:\t01\nmnt_id:\t{mount}\nino:\t{inode}\n"
}
