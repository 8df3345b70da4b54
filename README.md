# whence

Works out where orphaned processes on Linux probably came from, with no earlier recording. It reads
their sessions, start times, pipes and environments from /proc, groups them by probable launch, and
draws a family tree with placeholders for the ancestors that have exited.

Build it with `stet release -o out/whence`. To see pipes, it needs Linux 5.14 or later.

    whence [--user ACCOUNT]   explains all of an account's orphans (another's needs root)
    whence PID...             explains these processes
      --only                  compares them only with each other, not with their whole account
      --reaper PID            names a process that adopts orphans, if it isn't recognized as one
      --link ORIGIN:PID       says that ORIGIN started the session that the orphan PID is in
      --launches              lists the launches, in place of the drawing
      --ids PID               prints just the process IDs of this orphan's launch
      --at-least POINTS       with either, the points that keep two sessions in one launch (40)

It exits with 1 if a process or an account isn't found, a request is refused or /proc can't be read,
with 2 for a wrong option, and with 101 if the report can't be written. A `--reaper` that's hidden from
you counts as found if it's the parent of a process that you can see.

To try it, leave three orphans behind, two of them from the same environment:

    start() { setsid sh -c 'sleep 20 > /dev/null 2>&1 & echo $!'; }
    out/whence --only $(export DEPLOY=red; start; start) $(export BATCH=blue; start)

It prints something like this, and a legend:

    (vanished launcher 1)  started by 2027-01-08 17:00:07 UTC
    ├╌[1]╌ (vanished leader of session 11364)  started by 2027-01-08 17:00:07 UTC
    │      └╌[2]╌ 11365 "sleep"  orphan, started 2027-01-08 17:00:07 UTC
    └╌[1]╌ (vanished leader of session 11366)  started by 2027-01-08 17:00:07 UTC
           └╌[3]╌ 11367 "sleep"  orphan, started 2027-01-08 17:00:07 UTC

    (vanished leader of session 11369)  started by 2027-01-08 17:00:07 UTC
    └╌[4]╌ 11370 "sleep"  orphan, started 2027-01-08 17:00:07 UTC

    [1] weak: 4 points
          +4  same $11365:4 (2 of 3 sessions)

    [2] certain: everything in session 11364 descends from its leader
    ...

A solid line (`├──`) is a parent that the kernel reports. A dashed one is inferred, and has the number
of its evidence. A process with equally supported origins is drawn under each, and marked `TIE`.

A process marked `zombie` has exited, and is only waiting for its parent to collect it, so killing it
does nothing. One whose main thread has exited while others still run isn't a zombie.

A clue draws no link if its other holder has a better match, or is too young to be an origin. So when
the top of a tree is an orphan or a session's vanished leader, its line ends with the session that it
shares the most points with, if there's any:

    101 "web"  orphan, started 2027-01-08 17:00:07 UTC; origin unknown; closest match: session 102 [3]

The number leads to the evidence, but a match isn't a link, and isn't drawn for its own sake. It may be
older or younger, and is never from another login or drawn below this one. All that tie are listed,
oldest first. A session that has no ID in this namespace is named by its oldest process, as
`process 102`.

A well-known variable is shown by its name, as `$PWD` or `$SSH_CONNECTION` is. Any other is shown by
its place, since what looks like a name may be part of a value. `$11365:4` is the fourth entry in that
process's environment, and if it's safe to look, this prints its name:

    tr '\0\n' '\n ' < /proc/11365/environ | sed -n '4s/=.*//p'

Command lines aren't read, since a shell expands values into them.

## Stopping a launch

First list the launches. With process IDs, you get just the launches that hold them, and any that
shares a process with a listed one.

    $ whence --launches
    launch 1: 2 processes; weakest link: 50 points; from 90 "bash"
      101 "web"  orphan, started 2027-01-08 17:00:07 UTC
      103 "tail"  orphan, started 2027-01-08 17:00:08 UTC; TIE: also in launch 2

    launch 2: 2 processes; weakest link: 50 points; link cut: 18 points
      102 "batch"  orphan, started 2027-01-08 17:00:07 UTC
      103 "tail"  orphan, started 2027-01-08 17:00:08 UTC; TIE: also in launch 1

Then name an orphan in the one that you want, look at its IDs, and stop them. whence itself never sends
a signal.

    $ whence --ids 101
    101
    whence: left out 103 (tie)
    $ kill $(whence --ids 101)

If you listed with `--only`, `--reaper`, `--link` or `--at-least`, give `--ids` the same options and
the same processes, since they decide what the launches are. Other processes that you name beside
`--ids` only join the comparison. It can't be used with `--user` or `--launches`.

**What a launch is.** Each dashed link between sessions is cut from the whole tree if it has fewer than
40 points, or fewer than `--at-least` says. Those inside a session are never cut, and count as certain.
A link that you stated is never cut either.
- An orphan or a placeholder that's left with no origin tops a launch of every process at or below it.
- A running process that isn't an orphan, such as a live shell, tops a separate launch of what still
  hangs from it by dashed links. It isn't in that launch, and one above it doesn't reach through to them.
- A tie can put a process in several launches. A process that you name for `--launches` is refused if
  it's in none, as process 1 is.

Processes are listed oldest first, and launches are ordered by their processes and then their running
tops. A heading's `weakest link` is the fewest points on the launch's own links, or else `stated`,
`certain`, `observed` or `none`. `from` names a running top. Any other top may have `link cut`, with the
points of the origin that it lost, or its closest matches. For the evidence, see the drawing.

**What `--ids` gives** is the processes that are in exactly the same launches as PID, oldest first, apart
from zombies and those of another account than PID's. Each other process of those launches is named on
standard error, with `tie`, `zombie` or `another account`, and warnings go there too. It refuses, and
prints no ID, if PID isn't an orphan or if you're running under one of the processes that it would give.

## Stating a link

A supervisor that starts a daemon with a clean environment leaves no clue between them. If you know of
the link from a script or a log, `--link ORIGIN:PID` says that process ORIGIN started the session that
the orphan PID is in. It can be repeated, and works with the drawing, `--launches` and `--ids`.

    $ whence --link 101:102
    101 "supervisor"  orphan, started 2027-01-08 17:00:07 UTC; origin unknown
    └╌[1]╌ 102 "daemon"  orphan, started 2027-01-08 17:00:08 UTC

    [1] stated: you gave this link
    ...
    $ kill $(whence --link 101:102 --ids 101)

The link goes to the session's leader, running or vanished, or to PID if the session has no ID in this
namespace. It needs no clue, and may cross logins or accounts. That session then gets no origin from
clues, and joins no launcher of sessions. If its leader is running, later sessions can be traced to it,
as they are to a live shell. Every clue keeps its points. Neither process counts as named, so with
`--only`, name them too if you want their clues compared.

The links are checked in the order given. whence refuses, and prints nothing on standard output, if:
1. ORIGIN or PID isn't found.
2. PID, or else its session's running leader, isn't an orphan.
3. An earlier `--link` was for the same session.

If they all pass, it still refuses an ORIGIN that didn't start before the session did, since no process
is given a younger ancestor, and the tree never has a cycle. If the leader has vanished, the order of
the process IDs shows which came first.

## Limits

- `--ids` only knows what you're running under as far as /proc shows it. If hidepid hides a process in
  between, such as `sudo`, one above that may be missed. You then get the warning of hidden processes.
- A stated link doesn't add to what you're running under, so `--ids` may give the process that you say
  started your own session.
- Once process IDs have wrapped around, a true `--link` to a vanished leader may be refused, if ORIGIN's
  ID makes it look younger than that leader.
- The IDs are those of the moment when /proc was read. A process may start or exit before `kill` runs.
- A process's name is shown even if it took that name from a value, since it has published it itself.
  After Perl's `$0 = $ENV{TOKEN}`, the first 15 bytes of the token are printed.
- A process may split a value in place, as `strtok` does. If a part looks like a well-known variable,
  as in `RUN=env,PWD=/srv`, it's taken for that variable, and the report says `$PWD`.
- A session that holds several logins belongs to the earliest alone. That can hide an origin: an orphan
  from a later login is never traced to that session or matched with it, however well they agree.

## How clues are weighed

Everything in a session descends from its leader. Clues then group the *families* within a session
(a process and its observed descendants, down to any that leads a session), and after that the
sessions themselves. A clue's rarity is 2 × log2(all ÷ holders), rounded down, counting the account's
families or sessions. For a variable or a pipe, "all" leaves out those in which no environment, or no
list of pipes, could be read.

| Clue | Points |
|-|-|
| The same process group, or one pipeline | 60 + 4 × rarity |
| The same pipe, or the same login (audit session) | 30 + 4 × rarity |
| The same variable and value | 4 × rarity. Of variables with exactly the same holders, three count |
| A burst of starts, each within a second of the last | rarity, and only beside another clue |

The best supported groups are formed first. A link is weak below 16 points, and strong from 40. The
points rank the evidence, and aren't probabilities.

## What's proved, and what's tested

The numbers are those of the rules in NOTES.md.

**Checked at run time** (1, 2, 3): as each link is added, the program stops unless the origin is the
older node and, if the link is called observed, the kernel reported it. That this check never fails is
only tested.

**Proved:**
- (1, 2, 3) Given that check, no tree holds an ancestor, however distant, that started after its
  descendant, or a cycle, or a link called observed that the kernel didn't report. A placeholder
  counts as starting with the oldest process below it. That a vanished leader's real start is respected
  is only tested, and can't be known once process IDs have gone all the way round.
- (3) An observed link gets a solid stroke. An inferred one gets a dashed stroke, with a number that
  no other evidence has. Putting the strokes and the evidence on the page is only tested.
- (4) When a process's best match is picked, every match with the same score is kept with it, unless
  that's 0. Scoring them, and turning them into links, is only tested.
- (5) An entry in an environment is turned into the place where it was first seen, and its name if
  that's on the program's own list. That nothing else which is read from an environment reaches the
  output is only tested.
- (6) Of two clues of one kind that are counted among the same number, the one with fewer holders
  never has fewer points, and with half as many it has more. Groups of variables are one kind if
  they're the same size. Counting the holders is only tested.
- (7) A clue that's weighed is counted as having at least two holders, and has the points that the
  formula gives for its counts. What's found in common between two sorted lists of clues is just
  what's in both. Weighing gives sorted lists. That they stay sorted, and that the clues, the counts and
  the formula are right, is only tested.
- (8) When a session's closest matches are picked, they're just those with the most points, unless
  that's 0. Choosing which sessions to compare, scoring them, and listing the matches is only tested.
- (9) Adding the matches changes no link and no node. A match gets a number that no link has. Its
  evidence, and putting it on the page, is only tested.
- (10) Given the launches, the processes that are chosen for `--ids` are just those that are in exactly
  PID's launches, have its account and aren't zombies. None of them is on the list of whence's
  ancestors, and the choice is only refused if one would be. That list has whence, and the parent and
  the session's leader of each process on it that was read from /proc. Cutting the tree into launches,
  passing that list to the choice, the reasons for leaving a process out, and the printing are only
  tested. So are rules 11 and 12.
- (13) Grouping by clues adds no origin to a session that's marked as having one. That a linked session
  gets its link and that mark is only tested, and so are the refusals of `--link`.
- (14) At no `--at-least` is an orphan or a vanished leader with a stated origin the top of a launch.
  That it's in its origin's launches is only tested.

**Tested on generated machines,** both scrambled ones and ones with a history of forks and exits, some
of whose environments were split in place or written over, and some of which have stated links. The
printed report is read back, and:
- Each line hangs under its own origin, its number leads to its own evidence, and rules 1 to 3 hold,
  whether all of the processes are asked about or only some.
- By the true history, each process hangs from its real parent or is an orphan, and each ancestor
  started first, even if it has exited. In these histories IDs don't wrap, and only init adopts.
- A variable counts for nothing unless someone is seen to lack it.
- Whatever is as well supported as an origin that's shown is shown too.
- Each line of evidence is true of both ends of its link, with the right counts and points.
- Each session that has no origin lists just its closest matches, with evidence that's true of both.
- It's the same whatever the secrets in the environments are.
- A process is marked as a zombie just when none of its threads is left, and nothing else changes.
- A process that's named, or a `--reaper`, is refused just when it isn't found.
- A linked session has its stated origin and no other, and links are refused as a plain model says. By
  the true history, an origin is too young just when it didn't start before the session's leader.
- It agrees with a slow, plain model of the whole job, and the real `main` prints the same for the
  account's orphans on a made-up /proc.

The launches are tried on the same machines, at each `--at-least` that makes a difference:
- The list, the IDs and the reasons for leaving some out agree with a plain model.
- Each orphan that's asked about is listed, and no process is listed in only some of its launches.
- Raising `--at-least` never adds an ID, or parts a linked orphan from its stated origin.
- At 40 points, whichever process runs whence, it's refused just when it would be given an ancestor.

**Tested by examples:** the options, and a /proc that's unreadable, malformed or changing. The built
program is run on real orphans, a real zombie and 2,000 processes, and its IDs are used to stop a real
launch. That's only with `--only`, so whole accounts, logins and hidepid are tried on the made-up /proc
alone. 5,000 processes took about a second, and 4,096 that were all tied with each other took 16.
`--launches` and `--ids` take as long as the drawing. Contrived ties cost more: 200 processes that each
lacked a different one of 200 variables made a report of 190 MB.
