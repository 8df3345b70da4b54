// Made-up processes for tests.
import ./environment { Numbering }
import ./fake_proc { environ }
import ./process { Pid, Process, Traces }

// An orphan that leads its own session, and started as many minutes after boot as its ID says.
pub fn daemon(pid: Pid) -> Process {
  Process { pid, name: "p", started: pid * 6000, parent: 1, group: pid, session: pid, user: 1000 }
}

// An orphan in a process group of its own.
pub fn orphan(pid: Pid, session: Pid) -> Process { Process { ..daemon(pid), session } }

pub fn child(pid: Pid, of: Process) -> Process {
  Process { ..daemon(pid), parent: of.pid, session: of.session }
}

// Gives each process listed the variables that follow it, as in (10, "JOB=a PWD=/srv").
pub fn with_variables(environments: [(Pid, Str)]) -> Map<Pid, Traces> {
  var numbering = Numbering.new(), traces = Map<Pid, Traces>()
  for (pid, words) in environments {
    entries = words.words().map(word => "{word}")
    traces[pid] = Traces { variables: numbering.parse(pid, environ(entries)), pipes: [] }
  }

  traces
}
