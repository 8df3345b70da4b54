# Reviews

## 2027-01-09, after `--link` (273760f)

**No bug found.** The gaps below are for the owner to decide.

### What I tried
The built program ran on real processes, with `--only`. Logins and hidepid were tried on the made-up
/proc. I didn't run it on a whole real account, or as another user.
- 1,689 random histories of forks, `setsid`, pipes and exits, with 1,182 accepted links, in 55,000 runs.
  Each was checked against its true history: the orphans, strokes, ancestors' ages, refusals of
  `--link`, a linked session's one origin, and `--ids` against `--launches` at six thresholds.
- Names with quotes, newlines, escapes and invalid bytes. Environments of 1.5 MB, and of 60,000
  variables. Odd spellings of `--link`, a link to itself, a cycle, and a zombie as the origin.
- Closed standard streams, too few descriptors, whence piped into itself, and whence inside tmux.
- 10,000 runs while the processes that it read kept forking and exiting. None failed.
- Parameter sweeps of up to 3,000 jobs, 500 links among 2,000 processes, and 9,000 shared pipes. Each
  took under 2 seconds.
- Process IDs that really wrapped around, at 32,768.

### Gaps that could hurt a user, worst first
Each was seen. README.md, NOTES.md or a ticket allows it.

1. **`--ids` still misses a linked daemon if its supervisor isn't an orphan itself.** Orphan T, such as a
   wrapper script, runs supervisor S, and daemon D leads its own session. `--link S:D` draws D below S
   below T. But with that link, `--ids T` prints T and S and says nothing of D, and `--ids S` is refused.
   The ticket's case 5 asks for this split. Should `--ids` at least name D as left out?
2. **`--ids` can give a process that I'm running under,** against the words of rule 10, in two ways.
   - With T and S as above, in a shell that leads an orphaned session, `--link S:$$ --ids T` prints T and
     S, with no warning. This is the second open question in NOTES.md.
   - With hidepid, if a hidden process stands between orphan 101's child and whence, `--ids 101` prints
     101 and that child. The warning only says that orphans may be missing.
3. **After IDs wrap, a true `--link` can be refused, with no way round it.** Supervisor 3844 starts, and
   later leader 30002. IDs wrap, and the leader leaves orphan 3946 and exits. `--link 3844:3946` says
   `process 3844 didn't start before process 3946's session`, which is false. So does `--link 1:3946`,
   though nothing is older than process 1. The ticket doesn't ask for this refusal, and says that the
   user knows better. The reverse happens too: 3950 started after leader 3949, IDs went all the way round,
   and `--link 3950:3972` drew 3950 above that vanished leader.
4. **After IDs wrap, an orphan can go unrecognized.** Subreaper 3975 leads its own session, and starts
   leader 30002. IDs wrap, and the leader leaves 4077 and exits. 4077 is drawn as 3975's own child, by a
   solid line, and `--ids 4077` says that it isn't an orphan. README.md's limits don't give this case.
   Wrapped or not, the same goes for an orphan that leads its own session, unless another child gives
   the subreaper away. `--link` refuses that one too, and nothing suggests `--reaper`.
5. **Every job left in one session is one launch.** A shell starts two jobs over a second apart, with
   different groups and variables, and exits. `--ids` on either gives both, even at `--at-least 1000`.
   The ticket on launches asks for this, but a contractor's whole login is then stopped at once.
6. **A process can be missing from its own session's launch.** In session L, P forks C and then calls
   `setsid`, so C stays in L. B is another job of L's, in another group. L and P's parent exit. P is drawn
   with C as `origin unknown`, apart from L, though C shows that both came from L. `--ids B` prints B
   alone, and doesn't mention them.
7. **A link can shrink a list of IDs without a word.** B and C are daemons whose leaders have vanished,
   and share three variables, with five strangers. `--ids B` prints B and C. With `--link A:B`, it prints
   A and B. Only the drawing and `--launches` show C's match of 50 points. The ticket asks for this.
8. **A pool of workers is drawn as a chain of launchers that never existed.** Python's `multiprocessing`
   starts 64 workers, and their one parent exits. Each worker holds the pipes of the earlier ones, so the
   drawing has 62 nested launchers and 4,170 lines. With 512 workers it's 17 MB. `--ids` is right.
9. **The other limits in README.md are as it says.**
   - After Perl's `$0 = $ENV{TOKEN}`, 15 bytes of the token are printed. A split `RUN=env,PWD=/srv` is
     reported as `$PWD`. A session with two logins hides a match from the later one. The owner has
     accepted these three.
   - A child that starts after `--ids` has run isn't in its list.
   - 200 processes that each lack one of 200 variables, with 200 strangers, make 189 MB in 6 seconds.
