// Made-up processes for tests.
import ./process { Pid, Process }

// An orphan that leads its own session, and started as many minutes after boot as its ID says.
pub fn daemon(pid: Pid) -> Process {
  Process { pid, name: "p", started: pid * 6000, parent: 1, group: pid, session: pid, user: 1000 }
}

// An orphan in a process group of its own.
pub fn orphan(pid: Pid, session: Pid) -> Process { Process { ..daemon(pid), session } }

pub fn child(pid: Pid, of: Process) -> Process {
  Process { ..daemon(pid), parent: of.pid, session: of.session }
}
