// What Linux says about a running process.

// The kernel's own limit on process IDs (PID_MAX_LIMIT).
pub type Pid = Int where 1 <= it <= 4_194_304

// Hundredths of a second since the machine booted.
pub type Ticks = Int where it >= 0

// The parent, the group and the session are none if they're outside our PID namespace.
pub data Process {
  pid: Pid,
  name: Text,
  started: Ticks,
  parent: Pid?,
  group: Pid?,
  session: Pid?,
  user: u32,
}
