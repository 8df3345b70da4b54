// The made-up processes that tests in several of these files use.
import ../fake_proc { Record, zombie_threads }
import ../main { add_records }
import ../process { Pid, PipeEnd, Process }
import ../samples { child, daemon, orphan }

pub const three = "X=1 Y=1 Z=1"
pub const other_three = "U=1 V=1 W=1"
pub const launch_time = "2027-01-15 08:00:01 UTC"

// Its variables and pipes can't be read. By default it belongs to user 0, who runs the program.
pub fn bare(pid: Pid, name: Str, parent: Pid?, session: Pid?, user: u32 = 0) -> Record {
  Record { process: Process { ..daemon(pid), name, parent, session, user } }
}

// Each row has an orphan that leads its own session, its variables, and any pipe that's its
// standard output. They start within one second, long before the strangers do.
pub fn launched(rows: [(Pid, Str, u64?)], strangers: Size) -> List<Record> {
  records = rows.map(((pid, variables, output)) => Record {
    process: Process { ..daemon(pid), started: pid },
    environment: variables.words().map(word => "{word}"),
    pipes: if output is some(inode) { [PipeEnd { descriptor: 1, inode }] } else { List<PipeEnd>() },
  })

  records + List.filled_by(strangers, at => {
    Record { process: daemon(Pid(200 + at)), environment: [], pipes: [] }
  })
}

// Adds a child that stays in its parent's session, and has no variables or pipes.
pub fn with_child(take records: List<Record>, pid: Pid, of: Size) -> List<Record> {
  process = Process { ..child(pid, of: records[of].process), started: pid }
  records + [Record { process, environment: [], pipes: [] }]
}

// Orphans from 101 up, with no variables or pipes.
pub fn clueless(count: Size) -> List<Record> {
  launched(List.filled_by(count, at => (Pid(101 + at), "", none)), strangers: 0)
}

fn recorded(process: Process, login: u32, variables: Str, pipes: [(Int, u64)] = []) -> Record {
  Record {
    process,
    login,
    environment: "PATH=/bin HOME=/home/{login} {variables}".words().map(word => "{word}"),
    pipes: pipes.map(((descriptor, inode)) => PipeEnd { descriptor, inode }),
  }
}

// What two contractors left running as user 1000, and a process of root's that looks like theirs.
pub fn add_leftovers() {
  feeder = orphan(101, session: 100)
  filter = Process { ..orphan(102, session: 100), group: 101, started: feeder.started + 1 }
  server = orphan(110, session: 100)
  split_keys = "API_KEYS=Zmlyc3RrZXk= c2Vjb25kU0VDUkVUa2V5MQ=="
  add_records([
    recorded(Process { ..daemon(50), user: 0 }, login: 5, split_keys, [(2, 800)]),
    recorded(feeder, login: 5, "PWD=/srv", [(1, 700)]),
    recorded(filter, login: 5, "PWD=/srv", [(0, 700)]),
    recorded(server, login: 5, ""),
    recorded(child(111, of: server), login: 5, "PWD=/srv"),
    recorded(daemon(200), login: 5, split_keys, [(2, 800)]),
    recorded(daemon(210), login: 5, split_keys, [(2, 800)]),
    recorded(daemon(300), login: 6, "TMUX=a"),
    recorded(daemon(310), login: 6, "JOB=b"),
    recorded(daemon(320), login: 6, "TMUX=a JOB=b"),
    Record { process: daemon(400) },
  ])
}

// 101 shares a pipe with 102, which has more in common with 103.
pub fn outbid_pipe() -> List<Record> {
  launched([(101, "", 700), (102, three, 700), (103, three, none)], strangers: 5)
}

// 101 and 102 are alike, 103 is a child of 102, and 104 has just one of their variables.
pub fn pair_and_cousin() -> List<Record> {
  both = "{three} PORT=1"
  records = launched([(101, both, none), (102, both, none), (104, "PORT=1", none)], strangers: 5)
  with_child(records, 103, of: 1)
}

// 102 has as much in common with 101 as with 103.
pub fn torn() -> List<Record> {
  rows: List<(Pid, Str, u64?)> = [
    (101, three, none),
    (102, "{three} {other_three}", none),
    (103, other_three, none),
  ]
  launched(rows, strangers: 5)
}

// The leader of their session has exited, and a weak clue groups 101 with 102.
pub fn left_in_session() -> List<Record> {
  var records = launched([(101, "PORT=1", none), (102, "PORT=1", none), (103, "", none)], 0)
  for edit record in records { record.process.session = 100 }
  records
}

// 102 is a child of 101 that leads a session of its own, in which 103 was left.
pub fn left_by_shell() -> List<Record> {
  var records = launched([(101, "", none), (102, "", none), (103, "", none)], strangers: 0)
  records[1].process.parent = 101
  records[1].process.name = "bash"
  records[2].process.session = 102
  records
}

// The children of 101 are a zombie, one of another account, and an ordinary one.
pub fn mixed_children() -> List<Record> {
  var records = launched([(101, "", none)], strangers: 0)
  for pid in 102..=104 { records = with_child(records, Pid(pid), of: 0) }
  records[1].threads = zombie_threads
  records[1].environment = none
  records[2].process.user = 7
  records
}

// 101 has no variables, and 102 and 103 are alike.
pub fn supervisor_and_pair() -> List<Record> {
  launched([(101, "", none), (102, three, none), (103, three, none)], strangers: 5)
}

// The wrapper 101 runs 102, and the daemon 103 runs 104. 105 is one more orphan.
pub fn wrapper_and_daemon() -> List<Record> {
  records = launched([(101, "", none), (103, "", none), (105, "", none)], strangers: 0)
  with_child(with_child(records, 102, of: 0), 104, of: 1)
}
