# Notes

## Open questions about the spec
- **What should a `--link` do if ORIGIN didn't start before the session?** The ticket doesn't refuse it,
  but drawing it would break rule 1 or 2. So it's refused, with exit code 1, as
  `whence: process 103 didn't start before process 102's session`.

## Rules that must always hold
1. No process is given an ancestor that started after it.
2. The tree never contains a cycle.
3. I can always tell a link that was inferred from one that was observed.
4. If two origins are equally supported, I'm shown both.
5. Environment values are never printed. README.md gives the two limits that the owner has accepted.
6. A rare clue never counts for less than a common one of its kind.
7. Every orphan that I ask about is shown, and the evidence that's listed for a link is true.
8. A session with no origin never keeps its best match from me, nor does a link from weighed clues
   keep a stronger one from me. Equal matches are all shown.
9. A match never looks like a link or changes one, and its evidence is true of both sessions.
10. `--ids` gives only processes that are in exactly PID's launches, and never one that I'm running
    under, by what /proc shows or by my own links. whence itself never sends a signal.
11. Every orphan that I ask about is in a listed launch, and a tied process is shown in each of its
    launches.
12. Raising `--at-least` never adds an ID to a list that I was given.
13. A session whose origin I've stated gets no other origin.
14. No `--at-least` cuts a stated link.
15. A running process's pipes and variables are either counted or listed as unread.
16. `--ids` names all that it leaves out below the processes that it gives.

## Other rules that a user would notice
- A process counts as an orphan if its parent adopts orphans, even if that parent really started it,
  as init starts a service. Those parents are process 1, any named systemd, any given by `--reaper`,
  and any with a child that's in another session and doesn't lead it, unless the parent may have left
  that session itself. A child that was left behind in that way counts as part of its parent's family.
- An account's processes are those with its real user ID. Kernel threads and whence are left out.
- The processes asked about are drawn with their descendants, and with every ancestor of those.
- Only a session's leader is inferred to be a running ancestor, or a process whose session has no ID
  in this namespace. Orphans that only share clues are drawn as relatives, below a placeholder. But a
  stated origin may be any process that's old enough.
- A session's vanished leader isn't traced to a process whose ID shows that it started later. If IDs
  have gone all the way round since, there's no telling. Its "started by" never rests on IDs.
- A placeholder is credited with just the clues that all of its children hold.
- Launchers that are already connected through a tie get no common ancestor for their own sake.
- Sessions from different logins are never grouped, nor is one with a login and one without. Nor are
  they each other's closest match.
- A session's matches are the same whichever processes are drawn. One that's below it in the whole
  tree is left out, even if I didn't ask about that branch.
- Matches that tie are ordered as trees are, by the oldest process that's left in each session.
- A process whose parent is hidden isn't an orphan, so it gets no match, even at the top of a tree.
- Variables that each shell or login sets afresh aren't clues: `_`, SHLVL, HOME, USER, LOGNAME, SHELL,
  MAIL, LANG, TERM, COLORTERM and LS_COLORS. Named pipes aren't either.
- Environments and pipes that couldn't be read are listed at the end, and the exit code is still 0.
  An environment counts as unread if any entry lacks an `=`, since it has been written over.
- If a process's main thread has exited, its pipes and variables are those of the first other thread
  that's still running once it has been read. If there's none, both count as unread.
- A clue doesn't divide a session if all of its families hold it, or may in what couldn't be read. A
  family that wasn't looked into, since it's another account's or left out by `--only`, holds nothing.
- If /proc is mounted with hidepid, a session's leader that's hidden is drawn as vanished. The report
  ends with a warning if process 1 is hidden, and the exit code is still 0.
- A zombie's threads go by the kernel's count, which includes any dead ones that a debugger has yet to
  collect. Until it does, the process isn't marked.
- `--reaper` refuses the ID of a kernel thread or of whence itself, unless that has a visible child.
- I'm running under whence's parent, its session's leader and the origin that I stated for its session,
  and theirs in turn. That takes in a parent that adopts orphans, but no origin that rests on weighed
  clues. If a linked orphan's session has no ID, its origin only counts if I'm running under that orphan.
- Of launches with the same processes, one that has no `from` is listed first. A launch whose processes
  are the first few of another's comes before it.
- A launch's closest matches are those of its top in the drawing, so a launcher's heading has none.
- A tied session shows its matches on each of its lines, with the same numbers. A match may be drawn
  above the session, though never below it.
- If several named processes are in no launch, the first on the command line is the one that's refused.
- `--launches` on an account with no orphans says so, as the drawing does.
- A zombie or another account's process that's only in a separate launch is named with `separate launch`.
  A separate launch isn't named if it only hangs below processes that are left out themselves.
- `--ids` on a zombie leaves it out like any other, so it may print nothing and still exit with 0.
- Links are checked after `--reaper` and the processes that I name are found, even if the account has no
  orphans. One is only refused for its origin's age if none is refused for another reason.
- A stated origin of a vanished leader is too young if its ID shows that it started after that leader,
  even if it's older than all that's left in the session.
- Other sessions can be traced to a linked orphan whose session has no ID, as to a running leader. None
  is traced to a linked session whose leader has vanished, but it can still be a closest match.
- Giving the same `--link` twice links its session twice. Its two IDs are digits alone, with no sign.
- The stated links from one origin share a number.
- A refusal comes with no warnings.
- If `--ids` or `--at-least` is given twice, the last counts. Points that don't fit in 63 bits are a
  wrong option.
- Times are in UTC, and may be up to two seconds early.
