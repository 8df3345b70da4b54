// Tells the user what couldn't be seen, since an answer may be wrong or incomplete for that reason.
import ./process { Pid, Process, Traces }

const hidden_warning = """
  Some processes are hidden from you, so orphans may be missing, and a leader may not have vanished.
  """

// Process 1 is always running, but the mount option hidepid hides it from other accounts.
pub fn hidden(processes: [Process]) -> Str {
  if processes.any(process => process.pid == 1) { "" } else { hidden_warning }
}

// Lists the processes whose clues couldn't be looked for.
pub fn unread(traces: Map<Pid, Traces>) -> Text {
  no_variables = traces.filter_map((pid, found) => if found.variables is none { pid } else { none })
  no_pipes = traces.filter_map((pid, found) => if found.pipes is none { pid } else { none })
  could_not_read("environment", no_variables) + could_not_read("pipes", no_pipes)
}

fn could_not_read(what: Str, pids: [Pid]) -> Text {
  if pids.is_empty() { return "" }
  "Couldn't read the {what} of {pids.map(pid => "{pid}").join(", ")}.\n"
}
