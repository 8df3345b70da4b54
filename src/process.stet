// What Linux says about a running process.
import ./environment { Variable }

// The kernel's own limit on process IDs (PID_MAX_LIMIT).
pub type Pid = Int where 1 <= it <= 4_194_304

// Hundredths of a second since the machine booted.
pub type Ticks = Int where it >= 0

// The parent, the group and the session are none if they're outside our PID namespace.
pub data Process {
  pid: Pid,
  name: Text,
  started: Ticks,
  parent: Pid?,
  group: Pid?,
  session: Pid?,
  user: u32,
  is_zombie: Bool = false,  // It has exited, and its parent hasn't collected it.
}

// What a process has inherited. A list is none if it couldn't be read.
pub data Traces {
  // The kernel's number for the login that it came from, which setsid doesn't change.
  login: u32? = none,
  variables: List<Variable>? = none,
  pipes: List<PipeEnd>? = none,
}

pub data PipeEnd { descriptor: Int, inode: u64 }
