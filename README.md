# whence

whence helps you clean up processes that someone has left running on a Linux machine. Once a process's
parent has exited, it's an *orphan*, and the ordinary process tree no longer shows where it came from.
whence works that out from the sessions, start times, pipes and environments in /proc, with no earlier
recording. It draws a family tree with the evidence for each link, and groups the orphans into
*launches*, which were probably started together and can be stopped together. It only reads: it never
sends a signal, and never prints the values in an environment.

Build it with `stet release -o out/whence`. To see pipes, it needs Linux 5.14 or later.

## Finding and stopping a launch

The main job has three steps.

1. Find the orphans. `whence` draws those of your own account, and root can run `whence --user ACCOUNT`
   for another's. If the account has none, it says so, with or without `--launches`.
2. List their launches, with `whence --launches`.
3. Stop one. `whence --ids PID` prints the process IDs of the launch that the orphan PID is in. Look at
   them, and then run `kill $(whence --ids PID)`.

### An example

Run these commands in one shell, from the project's folder. The first two leave three orphans behind, two
from one script and one from another, and keep their IDs in `$1`, `$2` and `$3`:

    job='sleep 600 > /dev/null 2>&1 & echo $!'
    set -- $(setsid sh -c "$job; $job") $(setsid sh -c "$job")

Draw where they came from. `--only` keeps your other processes out of the example.

    out/whence --only "$@"

It prints this, with your own IDs and times, and then a legend. If your shell gave both scripts a login or
a pipe, you'll also see a vanished launcher above them.

    (vanished leader of session 11364)  started by 2027-01-08 17:00:07 UTC
    ├╌[1]╌ 11365 "sleep"  orphan, started 2027-01-08 17:00:07 UTC
    └╌[1]╌ 11366 "sleep"  orphan, started 2027-01-08 17:00:07 UTC

    (vanished leader of session 11367)  started by 2027-01-08 17:00:07 UTC
    └╌[2]╌ 11368 "sleep"  orphan, started 2027-01-08 17:00:07 UTC

    [1] certain: everything in session 11364 descends from its leader
         +64  same process group, 11364 (2 of 3 families)

    [2] certain: everything in session 11367 descends from its leader

List their launches:

    out/whence --only "$@" --launches

There's one for each script:

    launch 1: 2 processes; weakest link: certain
      11365 "sleep"  orphan, started 2027-01-08 17:00:07 UTC
      11366 "sleep"  orphan, started 2027-01-08 17:00:07 UTC

    launch 2: 1 process; weakest link: certain
      11368 "sleep"  orphan, started 2027-01-08 17:00:07 UTC

Ask for the IDs of the first orphan's launch:

    out/whence --only "$@" --ids "$1"

It gives both of that script's orphans:

    11365
    11366

Stop them. The third orphan keeps running until you run `kill "$3"`, or ten minutes have passed.

    kill $(out/whence --only "$@" --ids "$1")

## Options

    whence [--user ACCOUNT]   explains all of an account's orphans (another's needs root)
    whence PID...             explains these processes
      --only                  compares them only with each other, not with their whole account
      --reaper PID            names a process that adopts orphans, if it isn't recognized as one
      --link ORIGIN:PID       says that ORIGIN started the session that the orphan PID is in
      --launches              lists the launches, in place of the drawing
      --ids PID               prints just the process IDs of this orphan's launch
      --at-least POINTS       with either, the points that keep two sessions in one launch (40)

whence exits with 1 if a process or an account isn't found, a request is refused or /proc can't be read,
with 2 for a wrong option, and with 101 if the report can't be written. A `--reaper` that's hidden from
you counts as found if it's the parent of a process that you can see.

## More about launches

With process IDs, `--launches` lists just the launches that hold them, and any that shares a process with
a listed one. A process with equally supported origins is in the launch of each, and is marked `TIE`:

    $ whence --launches
    launch 1: 2 processes; weakest link: 50 points; from 90 "bash"
      101 "web"  orphan, started 2027-01-08 17:00:07 UTC
      103 "tail"  orphan, started 2027-01-08 17:00:08 UTC; TIE: also in launch 2

    launch 2: 2 processes; weakest link: 50 points; link cut: 18 points
      102 "batch"  orphan, started 2027-01-08 17:00:07 UTC
      103 "tail"  orphan, started 2027-01-08 17:00:08 UTC; TIE: also in launch 1

Such a process may belong to the launch that you want to keep, so `--ids` leaves it out and says so:

    $ whence --ids 101
    101
    whence: left out 103 (tie)

If you listed with `--only`, `--reaper`, `--link` or `--at-least`, give `--ids` the same options and
the same processes, since they decide what the launches are. Other processes that you name beside
`--ids` only join the comparison. It can't be used with `--user` or `--launches`.

**What a launch is.** Each dashed link between sessions is cut from the whole tree if it has fewer than
40 points, or fewer than `--at-least` says. Those inside a session are never cut, and count as certain.
A link that you stated is never cut either.
- An orphan or a placeholder that's left with no origin tops a launch of every process at or below it.
- A running process that isn't an orphan, such as a live shell, tops a separate launch of what still
  hangs from it by dashed links. It isn't in that launch, and one above it doesn't reach through to them.
- A tie can put a process in several launches. A process that you name for `--launches` is refused if
  it's in none, as process 1 is.

Processes are listed oldest first, and launches are ordered by their processes and then their running
tops. A heading's `weakest link` is the fewest points on the launch's own links, or else `stated`,
`certain`, `observed` or `none`. `from` names a running top. Any other top may have `link cut`, with the
points of the origin that it lost, and then its closest matches. For the evidence, see the drawing.

**What `--ids` gives** is the processes that are in exactly the same launches as PID, oldest first, apart
from zombies and those of another account than PID's. Each other process of those launches is named on
standard error, with `tie`, `zombie` or `another account`. So is any other process that hangs below one
that's given, at any depth and by any links that aren't cut, with `separate launch`. Each is named once,
oldest first, and warnings follow. It refuses, and prints no ID, if PID isn't an orphan or if you're
running under one of the processes that it would give.

## Reading the drawing

A solid line (`├──`) is a parent that the kernel reports. A dashed one is inferred, and has the number
of its evidence. A line in parentheses is a placeholder for an ancestor that has exited: the leader of a
session, or a *launcher* that the clues suggest. A process with equally supported origins is drawn under
each, and marked `TIE`.

A process marked `zombie` has exited, and is only waiting for its parent to collect it, so killing it
does nothing. One whose main thread has exited while others still run isn't a zombie, and keeps its clues.

### Closest matches

A clue draws no link if its other holder has a better match, or is too young to be an origin. So when
the top of a tree is an orphan or a session's vanished leader, its line ends with the session that it
shares the most points with, if there's any:

    101 "web"  orphan, started 2027-01-08 17:00:07 UTC; origin unknown; closest match: session 102 [3]

The number leads to the evidence, but a match isn't a link, and isn't drawn for its own sake. It may be
older or younger, and is never from another login or drawn below this one. All that tie are listed,
oldest first. A session that has no ID in this namespace is named by its oldest process, as
`process 102`.

A session whose origin comes from weighed clues shows its closest matches too, after its time or its
`TIE`, if they have more points than that link. One whose origin you stated shows none.

### Looking up a variable

A well-known variable is shown by its name, as `$PWD` or `$SSH_CONNECTION` is. Any other is shown by
its place, since what looks like a name may be part of a value. `$11365:4` is the fourth entry in the
environment of process 11365, and if it's safe to look, this prints its name:

    LC_ALL=C tr '\0\n' '\n ' < /proc/11365/environ | LC_ALL=C sed -n '4s/=.*//p'

Keep `LC_ALL=C`, or a byte that isn't valid in your locale lets the rest of the value through. If the
process's main thread has exited, that file is empty or can't be read, so ask its other threads:

    cat /proc/11365/task/*/environ 2> /dev/null | LC_ALL=C tr '\0\n' '\n ' | LC_ALL=C sed -n '4s/=.*//p'

Command lines aren't read, since a shell expands values into them.

## Stating a link

A supervisor that starts a daemon with a clean environment leaves no clue between them. If you know of
the link from a script or a log, `--link ORIGIN:PID` says that process ORIGIN started the session that
the orphan PID is in. It can be repeated, and works with the drawing, `--launches` and `--ids`.

    $ whence --link 101:102
    101 "supervisor"  orphan, started 2027-01-08 17:00:07 UTC; origin unknown
    └╌[1]╌ 102 "daemon"  orphan, started 2027-01-08 17:00:08 UTC

    [1] stated: you gave this link
    ...
    $ kill $(whence --link 101:102 --ids 101)

The link goes to the session's leader, running or vanished, or to PID if the session has no ID in this
namespace. It needs no clue, and may cross logins or accounts. That session then gets no origin from
clues, and joins no launcher of sessions. If its leader is running, later sessions can be traced to it,
as they are to a live shell. Every clue keeps its points. Neither process counts as named, so with
`--only`, name them too if you want their clues compared.

If you state the origin of your own session, or of the session of a process that you're running under,
then you're running under that origin too, and under all that it runs under. `--ids` won't give those.

The links are checked in the order given. whence refuses, and prints nothing on standard output, if:
1. ORIGIN or PID isn't found.
2. PID, or else its session's running leader, isn't an orphan.
3. An earlier `--link` was for the same session.

If they all pass, it still refuses an ORIGIN that didn't start before the session did, since no process
is given a younger ancestor, and the tree never has a cycle. If the leader has vanished, the order of
the process IDs shows which came first.

## How clues are weighed

Everything in a session descends from its leader. Clues then group the *families* within a session
(a process and its observed descendants, down to any that leads a session), and after that the
sessions themselves. A clue's rarity is 2 × log2(all ÷ holders), rounded down, counting the account's
families or sessions. For a variable or a pipe, "all" leaves out those in which no environment, or no
list of pipes, could be read.

| Clue | Points |
|-|-|
| The same process group, or one pipeline | 60 + 4 × rarity |
| The same pipe, or the same login (audit session) | 30 + 4 × rarity |
| The same variable and value | 4 × rarity. Of variables with exactly the same holders, three count |
| A burst of starts, each within a second of the last | rarity, and only beside another clue |

The best supported groups are formed first. A link is weak below 16 points, and strong from 40. The
points rank the evidence, and aren't probabilities.

## Limits

- Variables that most sessions share get few points or none, so a big launch can be missed. If 30 daemons
  share three variables that only ten other sessions lack, each of them says `origin unknown`.
- Points change as other sessions start or stop, so `--ids` can differ from a list that you've just read.
  With `--only` and no other process named, it compares PID with nothing.
- A subreaper, which is a process that adopts orphans in place of init, may go unrecognized without
  `--reaper`. Its orphans are then drawn as its own children. Which one adopted an orphan isn't a clue.
- All the jobs left in one session are one launch, whatever `--at-least` says. A parameter sweep is
  several tied launches, and a pool of workers may be drawn as a chain of launchers that never existed.
- A job under a running `sudo` isn't an orphan of its own account, so `--user` doesn't find it there. The
  orphan is root's `sudo`, and `--ids` on that leaves the job out as `another account`.
- `--ids` only knows what you're running under as far as /proc and your links show it. If hidepid hides a
  process in between, such as `sudo`, one above that may be missed. You then get the warning of hidden
  processes.
- Once process IDs have wrapped around, a true `--link` to a vanished leader may be refused, if ORIGIN's
  ID makes it look younger than that leader.
- The IDs are those of the moment when /proc was read. A process may start or exit before `kill` runs.
- A process's name is shown even if it took that name from a value, since it has published it itself.
  After Perl's `$0 = $ENV{TOKEN}`, the first 15 bytes of the token are printed.
- A process may split a value in place, as `strtok` does. If a part looks like a well-known variable,
  as in `RUN=env,PWD=/srv`, it's taken for that variable, and the report says `$PWD`.
- A session that holds several logins belongs to the earliest alone. That can hide an origin: an orphan
  from a later login is never traced to that session or matched with it, however well they agree.

## What's proved, and what's tested

The numbers are those of the rules in NOTES.md. Each proof covers one step of the job, so no rule is
proved from end to end. Reading /proc, telling which processes are orphans, finding and counting the
clues, passing one step's answer to the next, and laying out the report are only tested.

**Checked at run time:**
- **No ancestor is younger than its descendant, there's no cycle, and a solid line is a parent that the
  kernel reported** (1, 2, 3). Each link is checked as it's added, and the program stops if one is wrong.
  It's proved that this check is enough for the whole tree, and only tested that it never fails. A
  placeholder counts as starting with the oldest process below it. That an origin is older than the
  vanished leader itself is only tested, and can be wrong once process IDs have wrapped around.

**Proved in part:**
- **Inferred links look different from observed ones** (3). It's proved that an observed link gets a solid
  line, and any other gets a dashed one, with a number that no other evidence has.
- **Equally supported origins are all shown** (4). It's proved that picking the best score picks all that
  tie for it, unless it's 0. The scores, and that each pick becomes a link, are only tested.
- **Environment values aren't printed** (5). It's proved that a variable is kept as just its place, and its
  name if that's a well-known one. That no value reaches the output in another way is only tested.
- **A rare clue never counts for less than a common one** (6). It's proved for two clues of the same kind,
  counted among the same number of sessions or families, and a clue with half as many holders gets more
  points. Groups of variables are only the same kind if they're the same size.
- **Every orphan is shown, with true evidence** (7). It's only proved that a clue is counted as having at
  least two holders, that its points go by its counts, and that comparing two sorted lists of clues
  finds just those that are in both. The rest is only tested, including the table of points above.
- **A session with no origin, or a weaker link, shows all of its closest matches** (8). It's proved that,
  of the sessions compared, just those with the most points are picked, unless that's 0 or no more than
  the link has. Which are compared, their points and the link's are only tested.
- **A match never changes a link, or looks like one** (8). It's proved that adding the matches leaves the
  tree as it was, and that a match never has a link's number. Its evidence is only tested.
- **`--ids` gives just PID's launch, and nothing that you're running under** (9). It's proved that it
  picks just the processes that are in exactly PID's launches, have its account and aren't zombies, and
  that an orphan is refused just when you're running under one of them. It's proved that you count as
  running under whence's parent, its session's leader and its session's stated origin, and theirs in
  turn, as far as /proc shows them. That nothing else counts, working out the launches, and refusing a
  PID that isn't an orphan are only tested.
- **`--ids` names all that it leaves out below what it gives** (9). It's proved that each process that
  was found below is given or named, and that each other process of PID's launches is named with a reason
  other than `separate launch`. Finding what's below, and which of those reasons it is, are only tested.
- **A session whose origin you stated gets no other** (11). It's proved that grouping by clues gives no
  origin to a session that it's told has one. Telling it so, adding your link, and the refusals of
  `--link` are only tested.
- **No `--at-least` cuts a stated link** (11). It's proved that a linked session never tops a launch. Which
  launch it's in is only tested. That's ORIGIN's own if ORIGIN is an orphan. If it isn't, the session is
  in a separate launch `from` ORIGIN, and `--ids` on an orphan above ORIGIN names it as left out.

**Not proved:** that every orphan is in a listed launch (7), that a tied process is shown in each of its
own (4), that raising `--at-least` never adds an ID (10), and that a running process's pipes and variables
are counted or else listed as unread (12). That's tested with threads that exit at any point as it's read.

**Tested on generated machines,** both scrambled ones and ones with a history of forks and exits, some
of whose environments were split in place or written over, and some of which have stated links. The
printed report is read back, and:
- Each line hangs under its own origin, its number leads to its own evidence, and rules 1 to 3 hold,
  whether all of the processes are asked about or only some.
- By the true history, each process hangs from its real parent or is an orphan, and each ancestor
  started first, even if it has exited. In these histories IDs don't wrap, and only init adopts.
- A variable counts for nothing unless someone is seen to lack it.
- Whatever is as well supported as an origin that's shown is shown too.
- Each line of evidence is true of both ends of its link, with the right counts and points.
- Each session that has no origin, or a weaker link from clues, lists just its closest matches, with
  evidence that's true of both.
- It's the same whatever the secrets in the environments are.
- A process is marked as a zombie just when none of its threads is left, and nothing else changes. So
  one whose main thread has exited keeps its clues.
- A process that's named, or a `--reaper`, is refused just when it isn't found.
- A linked session has its stated origin and no other, and links are refused as a plain model says. By
  the true history, an origin is too young just when it didn't start before the session's leader.
- It agrees with a slow, plain model of the whole job, and the real `main` prints the same for the
  account's orphans on a made-up /proc.

The launches are tried on the same machines, at each `--at-least` that makes a difference:
- The list, the IDs and the reasons for leaving some out agree with a plain model. All that hangs
  below a process that's given is given or named.
- Each orphan that's asked about is listed, and no process is listed in only some of its launches.
- Raising `--at-least` never adds an ID. A linked orphan's launch always holds its stated origin, or
  is `from` it.
- At 40 points, whichever process runs whence, it's refused just when it would be given an ancestor.

**Tested by examples:** the options, and a /proc that's unreadable, malformed or changing. The built
program is run on real orphans, a real zombie, a process whose main thread has exited and 2,000
processes, and its IDs are used to stop a real launch. That's only with `--only`, so whole accounts,
logins and hidepid are tried on the made-up /proc alone. The first example is run as it's shown, and
the commands for a variable's name are run on values with every byte.

**Timed by hand:** 5,000 processes took about a second, and 4,096 that were all tied with each other
took 16. `--launches` and `--ids` take as long as the drawing. Contrived ties cost more: 200 processes
that each lacked a different one of 200 variables made a report of 190 MB.
