# Reviews

## 2027-01-09, a second look (442c344)

**One bug in the program, and a small one in README.md.** The gaps are for the owner to decide, and add
to those of the review below. A *stranger* is as in the tickets. Each orphan leads its own session,
unless it says otherwise.

### Bugs, worst first

1. **A running process whose main thread has exited is taken to have no pipes, and I'm not told.**
   - **Input.** Orphan A's standard output is a pipe to orphan B's standard input. There are five
     strangers, and `--only` names all seven. A's main thread has exited while another runs:

         python3 -c 'import ctypes, threading, time
         threading.Thread(target=time.sleep, args=[60]).start(); ctypes.CDLL(None).pthread_exit(None)'

   - **Right answer.** A still has the pipe open, as `ls -l /proc/A/task/*/fd` shows, and README.md counts
     it as running. So A and B share a launcher, and `--ids B` prints both, as it does (at 75 points) if
     the main thread stays. At the least, the report should say `Couldn't read the pipes of A`, since
     NOTES.md says that those are listed.
   - **What it did.** Both lines end `origin unknown`, with no match. `--ids B` prints B alone, so A would
     be left running. The only warning is `Couldn't read the environment of A.`
   - **The evidence is false too** (rule 7). If A, B and C have one pipe as their standard output, B and C
     get `+46  same pipe, inode … (2 of 8 sessions)`, though three hold it. A gets no link or match.
2. **README.md's command for a variable's name can print part of its value.**
   - **Input.** A process's first variable is `PASS=caf\xe9-hunter2`, with one Latin-1 byte. Run
     README.md's `tr … | sed -n '1s/=.*//p'` on it, with `LC_ALL=C.UTF-8`.
   - **Right answer.** `PASS`, since README.md says that it "prints its name". It does with `LC_ALL=C`.
   - **What it did.** It printed `PASS\xe9-hunter2`. whence itself isn't at fault.

### Gaps that could hurt a user, worst first
Each was seen. README.md, NOTES.md or a ticket allows it, or can be read to.

1. **A weak link hides a strong match.** A and B share a pipe, and B and C share three variables, with
   five strangers. A's heading says `closest match: session B (48 points)`. Now give A and one stranger
   `PORT=1`. They get a launcher at 16 points, and the pipe is mentioned nowhere: not in the drawing, nor
   in A's heading, which just says `link cut: 16 points`. I'd stop B and C and leave A running, which is
   the fault that closest matches were meant to mend. Any weak clue that gives A an origin would do it.
2. **The bigger a launch, the less it's found.** 30 daemons start in one burst with the same three
   variables, which ten strangers lack. All 30 say `origin unknown`, with no match, and `--ids` gives one
   of them, even at `--at-least 1`. Twelve among 30 strangers are cut apart at 39 points, while eight
   hold together. One script that left most of an account's orphans is a likely case.
3. **`--ids` can differ from the list that I just read, without a word,** since other sessions change
   the points.
   - Two pairs each share three variables, with four strangers, and are listed at 52 points. After I stop
     the first pair, `--ids` on the second gives just one of the two.
   - One pair, with five strangers, is listed as two launches. One more stranger starts, and `--ids` on
     the first now gives both, so I'd kill a process that wasn't listed with it.
4. **`--only --launches` and `--only --ids B` disagree if I name no other process.** B and C share three
   variables, among eight orphans. The first lists B and C as one launch. The second prints B alone, with
   no warning. README.md says to give the same options and the same processes, and I named none.
5. **A subreaper's own record is ignored.** Two subreapers, such as two containers' `tini`, have each
   adopted an orphan whose leader has vanished. The orphans have the same three variables, and there are
   five strangers. They're drawn under one launcher, apart from the subreapers that each certainly
   descends from. `--ids` on one orphan gives both, and `--ids` on a subreaper gives it alone. Nothing
   says which one adopted which.
6. **A parameter sweep is never one launch.** Nine jobs, 3 × 3, all share a pipe and three variables,
   with 30 strangers. They're listed as six launches. `--ids` gives one job, even at `--at-least 1`, names
   four as tied, and doesn't mention the other four.
7. **A job left by `sudo -u app server &` isn't shown for `app`.** The orphan is root's `sudo`, so
   `--user app` says `This account has no orphaned processes.` `--ids` refuses the server, and leaves it
   out of sudo's IDs as `another account`.

### What I tried
The release build ran on real processes of my own, as root, with `--only`. Gaps 4 and 7 were seen on the
made-up /proc. Real logins, hidepid, another user and a whole real account are still untried.
- Threads that outlive the main one, a stopped process, and subreapers side by side.
- Listing, stopping and asking again, and launches of 2 to 30 daemons among 3 to 30 strangers.
- whence with invalid bytes in its own environment, a deleted working folder, a small stack, one CPU, a
  session of its own, and a full output device. Odd values for `--user`, `--ids` and `--at-least`.
- 3,000 runs on the same processes, and one with the IDs reversed and repeated. The report never changed.
- A chain of 6,000 children (under a second, 72 MB), 304,000 descriptors (2 seconds), 1,500 daemons that
  each add a variable to the last one's (2 seconds), and random sweeps of up to 3,000 jobs. The slowest,
  2,000 jobs with 100 parameters each, took 15 seconds.

## 2027-01-09, after `--link` (273760f)

**No bug found.** The gaps below are for the owner to decide.

### What I tried
The built program ran on real processes, with `--only`. Logins and hidepid were tried on the made-up
/proc. I didn't run it on a whole real account, or as another user.
- 1,689 random histories of forks, `setsid`, pipes and exits, with 1,182 accepted links, in 55,000 runs.
  Each was checked against its true history: the orphans, strokes, ancestors' ages, refusals of
  `--link`, a linked session's one origin, and `--ids` against `--launches` at six thresholds.
- Names with quotes, newlines, escapes and invalid bytes. Environments of 1.5 MB, and of 60,000
  variables. Odd spellings of `--link`, a link to itself, a cycle, and a zombie as the origin.
- Closed standard streams, too few descriptors, whence piped into itself, and whence inside tmux.
- 10,000 runs while the processes that it read kept forking and exiting. None failed.
- Parameter sweeps of up to 3,000 jobs, 500 links among 2,000 processes, and 9,000 shared pipes. Each
  took under 2 seconds.
- Process IDs that really wrapped around, at 32,768.

### Gaps that could hurt a user, worst first
Each was seen. README.md, NOTES.md or a ticket allows it.

1. **`--ids` still misses a linked daemon if its supervisor isn't an orphan itself.** Orphan T, such as a
   wrapper script, runs supervisor S, and daemon D leads its own session. `--link S:D` draws D below S
   below T. But with that link, `--ids T` prints T and S and says nothing of D, and `--ids S` is refused.
   The ticket's case 5 asks for this split. Should `--ids` at least name D as left out?
2. **`--ids` can give a process that I'm running under,** against the words of rule 10, in two ways.
   - With T and S as above, in a shell that leads an orphaned session, `--link S:$$ --ids T` prints T and
     S, with no warning. This is the second open question in NOTES.md.
   - With hidepid, if a hidden process stands between orphan 101's child and whence, `--ids 101` prints
     101 and that child. The warning only says that orphans may be missing.
3. **After IDs wrap, a true `--link` can be refused, with no way round it.** Supervisor 3844 starts, and
   later leader 30002. IDs wrap, and the leader leaves orphan 3946 and exits. `--link 3844:3946` says
   `process 3844 didn't start before process 3946's session`, which is false. So does `--link 1:3946`,
   though nothing is older than process 1. The ticket doesn't ask for this refusal, and says that the
   user knows better. The reverse happens too: 3950 started after leader 3949, IDs went all the way round,
   and `--link 3950:3972` drew 3950 above that vanished leader.
4. **After IDs wrap, an orphan can go unrecognized.** Subreaper 3975 leads its own session, and starts
   leader 30002. IDs wrap, and the leader leaves 4077 and exits. 4077 is drawn as 3975's own child, by a
   solid line, and `--ids 4077` says that it isn't an orphan. README.md's limits don't give this case.
   Wrapped or not, the same goes for an orphan that leads its own session, unless another child gives
   the subreaper away. `--link` refuses that one too, and nothing suggests `--reaper`.
5. **Every job left in one session is one launch.** A shell starts two jobs over a second apart, with
   different groups and variables, and exits. `--ids` on either gives both, even at `--at-least 1000`.
   The ticket on launches asks for this, but a contractor's whole login is then stopped at once.
6. **A process can be missing from its own session's launch.** In session L, P forks C and then calls
   `setsid`, so C stays in L. B is another job of L's, in another group. L and P's parent exit. P is drawn
   with C as `origin unknown`, apart from L, though C shows that both came from L. `--ids B` prints B
   alone, and doesn't mention them.
7. **A link can shrink a list of IDs without a word.** B and C are daemons whose leaders have vanished,
   and share three variables, with five strangers. `--ids B` prints B and C. With `--link A:B`, it prints
   A and B. Only the drawing and `--launches` show C's match of 50 points. The ticket asks for this.
8. **A pool of workers is drawn as a chain of launchers that never existed.** Python's `multiprocessing`
   starts 64 workers, and their one parent exits. Each worker holds the pipes of the earlier ones, so the
   drawing has 62 nested launchers and 4,170 lines. With 512 workers it's 17 MB. `--ids` is right.
9. **The other limits in README.md are as it says.**
   - After Perl's `$0 = $ENV{TOKEN}`, 15 bytes of the token are printed. A split `RUN=env,PWD=/srv` is
     reported as `$PWD`. A session with two logins hides a match from the later one. The owner has
     accepted these three.
   - A child that starts after `--ids` has run isn't in its list.
   - 200 processes that each lack one of 200 variables, with 200 strangers, make 189 MB in 6 seconds.
