// These tests run the real main on a simulated machine, with a made-up /proc.
import exec { Exec }
import random
import system { At, Fs }
import unix { FakeProcess }
import server/scenarios { CommandResult, main_host, run_command, write_file }
import ./facts
import ./fake_proc { Record, fdinfo_lines, pipe_mount, stat_line, status_lines }
import ./machines { Recipe, account }
import ./end_to_end/scenes { add_leftovers, launch_time }

pub const own_pid = 4242

// Hides the program's own descriptors until it has opened its pipe.
type OwnDescriptors { earlier_pipes: Int }

OwnDescriptors is Fs {
  fn list(self, at: At) -> Fs.list {
    is_own = at is :path(path) and "{path}" == "/proc/self/fdinfo"
    if is_own and Exec.pipe.calls.size == @earlier_pipes { :ok([]) } else { Fs.list(at) }
  }

  forward begin,
    read,
    write,
    list_with_stat,
    stat_path,
    prefetch,
    mkdir,
    mkdir_above,
    rename,
    remove
}

fn main_with_own_descriptors() -> u8 {
  with unix.Process = FakeProcess { own_pid } {
    with Fs = OwnDescriptors { earlier_pipes: Exec.pipe.calls.size } { main() }
  }
}

pub fn with_empty_proc(scene: fn()) {
  own_pipe = fdinfo_lines(pipe_mount, inode: 9999)
  scenarios.run(
    main_with_own_descriptors,
    autostart: false,
    files: [
      ("/proc/stat", "cpu 1 2\nbtime 1800000000\n"),
      ("/proc/self/fdinfo/3", own_pipe),
      ("/proc/self/fdinfo/4", own_pipe),
    ],
    scene,
  )
}

pub fn with_machine(scene: fn()) {
  with_empty_proc(() => {
    add_process(1, "init", parent: 0, session: 1, user: 9)
    scene()
  })
}

// The simulated program runs as user 0.
pub fn add_process(pid: Int, name: Str, parent: Int, session: Int, user: Int = 0) {
  write_file("/proc/{pid}/stat", stat_line(pid, name, parent, session, started: pid * 6000))
  write_file("/proc/{pid}/status", status_lines(user))
}

pub fn add_records(records: [Record]) {
  for record in records {
    folder = "/proc/{record.process.pid}"
    main_host().edit_disk(disk => {
      disk.files.retain((path, _) => not path.starts_with("{folder}/"))
      for name in record.empty_folders() { disk.folders["{folder}/{name}"] = true }
    })

    for (name, text) in record.files() { write_file("{folder}/{name}", text) }
  }
}

// Gives whence its own entry in /proc.
pub fn add_whence(parent: Int, session: Int) { add_process(own_pid, "whence", parent, session) }

// Runs the program with --only on all of these processes.
pub fn run_on(records: [Record], options: Str) -> CommandResult {
  add_records(records)
  run_command("{options} --only {records.map(record => "{record.process.pid}").join(" ")}")
}

pub fn report_on(records: [Record], options: Str = "") -> Text {
  run = run_on(records, options)
  expect run.exit_code == 0 and run.stderr == ""
  run.stdout
}

// Returns the IDs of the processes that a command draws.
pub fn drawn_pids(arguments: Str) -> List<Int> {
  run = run_command(arguments)
  expect run.exit_code == 0 and run.stderr == ""
  run.stdout.lines().filter_map(line => {
    (before, some(_)) = line.cut('"') else return none
    before.words().last()?.to_int()
  })
}

pub fn link_options(links: [StatedLink]) -> Text {
  links.map(link => " --link {link.origin}:{link.orphan}").join("")
}

pub fn headings(list: Str) -> List<Text> {
  list.lines().filter(line => line.starts_with("launch ")).map(line => "{line}")
}

// The drawing begins with a launcher of these orphans, and of nothing else.
pub fn has_one_launcher(report: Str, pids: [Int]) -> Bool {
  lines = pids.map(pid => {
    corner = if pid == pids.last() { "└" } else { "├" }
    "{corner}╌[1]╌ {pid} \"p\"  orphan, started {launch_time}\n"
  })

  report.starts_with("(vanished launcher 1)  started by {launch_time}\n{lines.join("")}\n")
}

pub const hidden_note =
  "Some processes are hidden from you, so orphans may be missing, and a leader "
    + "may not have vanished.\n"

pub const tie = "TIE: one of 2 equally supported origins"

pub fn refused(message: Str) -> CommandResult {
  CommandResult { exit_code: 1, stderr: "whence: {message}\n" }
}

pub fn refusal(pid: Int) -> CommandResult {
  CommandResult { exit_code: 1, stderr: "whence: there's no process {pid} that you can see\n" }
}

pub fn too_young(origin: Int, orphan: Int) -> CommandResult {
  refused("process {origin} didn't start before process {orphan}'s session")
}

pub fn given(pids: [Int], stderr: Str = "") -> CommandResult {
  CommandResult { stdout: pids.map(pid => "{pid}\n").join(""), stderr }
}

pub fn left_out(pid: Int, reason: Str) -> Text { "whence: left out {pid} ({reason})\n" }

pub fn separate(pids: [Int]) -> Text { pids.map(pid => left_out(pid, "separate launch")).join("") }

test "the caller's orphans are drawn, and nobody else's" with scenarios {
  with_machine(() => {
    add_process(10, "cron", parent: 1, session: 10, user: 7)
    expect run_command("") == CommandResult { stdout: "This account has no orphaned processes.\n" }

    add_process(20, "node", parent: 1, session: 20)
    expect drawn_pids("") == [20]
    expect run_command("").stdout
      .starts_with("20 \"node\"  orphan, started 2027-01-15 08:20:00 UTC; origin unknown\n")
  })
}

// Mounted with hidepid, /proc shows nothing of other accounts.
test "the report says so if /proc hides processes" with scenarios {
  with_empty_proc(() => {
    add_process(20, "node", parent: 1, session: 10)
    expect run_command("--user 7")
      == CommandResult { stdout: "This account has no orphaned processes.\n{hidden_note}" }
    expect run_command("").stdout.ends_with(hidden_note)
  })
}

test "--reaper names a process that adopts orphans" with scenarios {
  with_machine(() => {
    add_process(10, "tini", parent: 0, session: 10)
    add_process(20, "node", parent: 10, session: 20)
    expect drawn_pids("") == []
    expect drawn_pids("--reaper 10") == [20]
    expect run_command("--reaper 0").exit_code == 2
  })
}

test "--reaper refuses an ID that's no process, and no process's parent" with scenarios {
  with_machine(() => {
    expect run_command("--reaper 4194304") == refusal(4_194_304)

    add_process(20, "node", parent: 1, session: 20)
    expect run_command("--only 20 --reaper 4194304") == refusal(4_194_304)
  })
}

test "--reaper accepts a hidden process that's a visible one's parent" with scenarios {
  with_machine(() => {
    add_process(20, "node", parent: 10, session: 20)
    expect drawn_pids("--reaper 10") == [20]
    expect run_command("--only 20 --reaper 10").stdout.starts_with("20 \"node\"  orphan, started ")
  })
}

test "a /proc that can't be understood is an error" with scenarios {
  with_machine(() => {
    write_file("/proc/20/stat", "nonsense")
    expect run_command("") == CommandResult {
      exit_code: 1,
      stderr: "whence: \"/proc/20/stat\" isn't in the format that Linux uses\n",
    }
  })
}

test "--user chooses the account, by name or by ID" with scenarios {
  with_machine(() => {
    write_file("/etc/passwd", "root:x:0:0::/root:/bin/sh\nproject:x:7:7::/srv:/bin/sh\n")
    add_process(10, "node", parent: 1, session: 10, user: 7)
    add_process(20, "cron", parent: 1, session: 20)
    expect drawn_pids("--user project") == [10] and drawn_pids("-u 7") == [10]
    expect run_command("-u nobody") == CommandResult {
      exit_code: 1,
      stderr: "whence: /etc/passwd has no account named nobody, so give its user ID\n",
    }

    expect run_command("-u 7 10").exit_code == 2
  })
}

test "processes that are named are drawn, whoever owns them" with scenarios {
  with_machine(() => {
    for pid in [10, 20, 30] { add_process(pid, "node", parent: 1, session: pid, user: pid) }
    expect drawn_pids("30 10 30") == [10, 30]
    expect run_command("10 40")
      == CommandResult { exit_code: 1, stderr: "whence: there's no process 40 that you can see\n" }
  })
}

test "the whole account is looked into, or with --only just the families named" with scenarios {
  with_machine(() => {
    add_process(10, "node", parent: 1, session: 10)
    add_process(11, "node", parent: 10, session: 10)
    add_process(20, "node", parent: 1, session: 20)
    add_process(30, "cron", parent: 1, session: 30, user: 7)
    expect run_command("10").stdout.contains("Couldn't read the environment of 10, 11, 20.\n")
    expect run_command("--only 10").stdout.contains("Couldn't read the environment of 10, 11.\n")
  })
}

test "a whole account is explained from its clues" with scenarios {
  with_machine(() => {
    add_leftovers()
    report = """
      (vanished launcher 1)  started by 2027-01-15 09:41:00 UTC
      ├╌[1]╌ (vanished leader of session 100)  started by 2027-01-15 09:41:00 UTC
      │      ├╌[2]╌ (vanished launcher 2)  started by 2027-01-15 09:41:00 UTC
      │      │      ├╌[3]╌ 101 "p"  orphan, started 2027-01-15 09:41:00 UTC
      │      │      └╌[3]╌ 102 "p"  orphan, started 2027-01-15 09:41:00 UTC
      │      └╌[2]╌ 110 "p"  orphan, started 2027-01-15 09:50:00 UTC
      │             └── 111 "p"  started 2027-01-15 09:51:00 UTC
      └╌[1]╌ (vanished launcher 3)  started by 2027-01-15 11:20:00 UTC
             ├╌[4]╌ 200 "p"  orphan, started 2027-01-15 11:20:00 UTC
             └╌[4]╌ 210 "p"  orphan, started 2027-01-15 11:30:00 UTC

      (vanished launcher 4)  started by 2027-01-15 13:00:00 UTC
      ├╌[5]╌ 300 "p"  orphan, started 2027-01-15 13:00:00 UTC
      └╌[5]╌ 320 "p"  orphan, started 2027-01-15 13:20:00 UTC; {tie}

      (vanished launcher 5)  started by 2027-01-15 13:10:00 UTC
      ├╌[6]╌ 310 "p"  orphan, started 2027-01-15 13:10:00 UTC
      └╌[6]╌ 320 "p"  orphan, started 2027-01-15 13:20:00 UTC; {tie}

      400 "p"  orphan, started 2027-01-15 14:40:00 UTC; origin unknown

      [1] fair: 38 points
           +38  same login, number 5 (3 of 7 sessions)

      [2] certain: everything in session 100 descends from its leader
           +34  same login, number 5 (5 of 9 families)
            +8  same $PWD (3 of 8 families)

      [3] strong: 156 points
           +76  same process group, 101 (2 of 9 families)
           +76  joined by pipes, output to input, in the pipeline of process 101 (2 of 8 families)
            +4  started in one burst, which began with process 101 (2 of 9 families)

      [4] strong: 104 points
           +42  same pipe, inode 800 (2 of 6 sessions)
           +38  same login, number 5 (3 of 7 sessions)
           +24  same $200:3, $200:4 (2 of 6 sessions)

      [5] strong: 50 points
           +38  same login, number 6 (3 of 7 sessions)
           +12  same $TMUX (2 of 6 sessions)

      [6] strong: 50 points
           +38  same login, number 6 (3 of 7 sessions)
           +12  same $310:3 (2 of 6 sessions)

      ├──     observed: the kernel reports this parent
      ├╌[1]╌  inferred from evidence [1], and may skip generations
      orphan  its parent has exited, or is one that adopts orphans, such as init
      zombie  it has exited and is waiting to be collected, so killing it does nothing
      match   the closest match is the session that shares the most points, and isn't a link
      $12:3   the variable that's entry 3 in /proc/12/environ
      Couldn't read the environment of 400.
      Couldn't read the pipes of 400.

      """
    expect run_command("--user 1000") == CommandResult { stdout: report }
  })
}

test "a clue is weighed against the whole account, or with --only the others named" with scenarios {
  with_machine(() => {
    add_leftovers()
    alone = run_command("320").stdout
    expect drawn_pids("320") == [320, 320] and alone.count(tie) == 2
    expect alone.contains("+12  same $TMUX (2 of 6 sessions)\n")

    among_three = run_command("--only 300 320 400").stdout
    expect drawn_pids("--only 300 320 400") == [300, 320, 400] and not among_three.contains(tie)

    // The environment of 400 can't be read, so nobody is seen to lack PATH or TMUX.
    expect among_three.contains(
      "fair: 34 points\n     +34  same login, number 6 (2 of 3 sessions)\n\n"
    )
  })
}

test "on a kernel that gives no inodes, the report says that pipes weren't read" with scenarios {
  with_machine(() => {
    add_leftovers()
    for end in [3, 4] {
      write_file("/proc/self/fdinfo/{end}", "pos:\t0\nmnt_id:\t{pipe_mount}\n")
    }

    report = run_command("--only 200 210").stdout
    expect report.ends_with("Couldn't read the pipes of 200, 210.\n")
    expect not report.contains("same pipe")
  })
}

test "a report is only given without a warning if no account is hidden" (recipe: Recipe, pick: u8)
    with scenarios {
  machine = recipe.machines()[1 + pick % 3]
  has_hidepid = each(false, true)
  visible = machine.records.filter(record => record.process.user == account or not has_hidepid)
  with_empty_proc(() => {
    add_records(visible)
    is_warned = run_command("--user {account}").stdout.ends_with(hidden_note)
    expect is_warned == (visible.size < machine.records.size)
  })
}

test "a report is given just when /proc knows of every ID on the command line" (
  recipe: Recipe,
  pick: u8,
) with scenarios {
  var rng = random.new(recipe.seed)
  machine = recipe.machines()[1 + pick % 3]
  visible = machine.records.filter(_ => rng.chance(0.7))
  pids = visible.map(record => Int(record.process.pid))
  parents = visible.filter_map(record => record.process.parent).map(parent => Int(parent))
  with_empty_proc(() => {
    add_records(visible)
    for _ in 0..5 {
      named = List.filled_by(rng.below(2), _ => rng.between(1, machine.births.size))
      reapers = List.filled_by(rng.below(3), _ => rng.between(1, machine.births.size))
      words = named.map(pid => "{pid}") + reapers.map(pid => "--reaper {pid}")
      run = run_command(words.join(" "))

      unknown = reapers.filter(pid => not pids.has(pid) and not parents.has(pid))
        + named.filter(pid => not pids.has(pid))
      if unknown.is_empty() {
        expect run.exit_code == 0 and run.stdout != "" and run.stderr == ""
      } else {
        expect unknown.any(pid => run == refusal(pid))
      }
    }
  })
}

// The other tests on generated machines skip /proc and main, so this ties them to the real thing.
test "a generated account gets the same report through /proc" (recipe: Recipe, pick: u8)
    with scenarios {
  machines = recipe.machines()
  machine = machines[pick % machines.size]
  orphans = machine.records
    .filter(record => record.process.user == account and facts.is_orphan(machine, record))
    .map(record => record.process.pid)
  expected = if orphans.is_empty() {
    "This account has no orphaned processes.\n"
  } else {
    machine.drawn(orphans) + drawing.gaps(machine.traces())
  }

  warning = if machine.pids().has(1) { "" } else { hidden_note }
  with_empty_proc(() => {
    write_file("/proc/stat", "btime 0\n")
    add_records(machine.records)
    expect run_command("--user {account}{link_options(machine.links)}")
      == CommandResult { stdout: expected + warning }
  })
}
