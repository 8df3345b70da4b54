// Replaces each entry of an environment with the place where it was first seen, so that the rest of
// the program can compare entries, but has none of their text to print.
//
// Even what comes before an = may be part of a value. A process that splits `KEYS=YQ==,Yg==` in
// place, as strtok does, leaves two entries that can't be told from two variables. So the only
// names that are kept are the ones listed here.
import ./process { Pid }

const known_names: List<Text> = [
  "_", "CI", "COLORTERM", "CONDA_PREFIX", "DATABASE_URL", "DBUS_SESSION_BUS_ADDRESS", "DISPLAY",
  "HOME", "HOSTNAME", "INVOCATION_ID", "JAVA_HOME", "JOURNAL_STREAM", "LANG", "LD_LIBRARY_PATH",
  "LOGNAME", "LS_COLORS", "MAIL", "NODE_ENV", "OLDPWD", "PATH", "PORT", "PWD", "PYTHONPATH",
  "RAILS_ENV", "SHELL", "SHLVL", "SSH_AGENT_PID", "SSH_AUTH_SOCK", "SSH_CLIENT", "SSH_CONNECTION",
  "SSH_TTY", "STY", "SUDO_COMMAND", "SUDO_GID", "SUDO_UID", "SUDO_USER", "TERM", "TMUX",
  "TMUX_PANE", "TZ", "USER", "VIRTUAL_ENV", "WINDOW", "WINDOWID", "XDG_RUNTIME_DIR",
  "XDG_SESSION_ID",
]

pub type KnownName = Text where known_names.has(it)

// It was first seen in the environment of `holder`, as entry number `position`, counting from 1.
// Two variables are equal if they have the same name and value.
pub data Variable { holder: Pid, position: Size, name: KnownName? = none }

pub type Numbering { seen: Map<List<u8>, Variable> }

pub fn Numbering.new() -> Numbering { Numbering { seen: Map() } }

// Returns none if the process has plainly written over its environment, as it may to change its
// title. What's left isn't what it inherited.
pub fn Numbering.parse(edit self, holder: Pid, environ: [u8]) -> List<Variable>? {
  var variables = List<Variable>()
  if environ.is_empty() { return variables }

  entries = (try environ.strip_suffix([0])).split(0).list()
  if not entries.all(entry => entry.has('=')) { return none }

  for at, entry in entries { variables.push(@variable(entry, holder, position: at + 1)) }
  variables
}

fn Numbering.variable(edit self, entry: [u8], holder: Pid, position: Size) -> Variable {
  // All that an entry decides is which earlier one it equals, or else which known name it has.
  claim result
    == ((old @seen).get(entry) else Variable { holder, position, name: known_name(entry) })

  @seen.get_or_insert_by(entry, () => Variable { holder, position, name: known_name(entry) })
}

fn known_name(entry: [u8]) -> KnownName? {
  claim if result is some(name) {
    known_names.has(name) and name.bytes == entry[..entry.find_or_end('=')]
  }

  (name, _) = entry.cut('=')
  KnownName.of(try name.utf8())
}
