# Notes

## Rules that must always hold
1. No process is given an ancestor that started after it.
2. The tree never contains a cycle.
3. I can always tell a link that was inferred from one that was observed.
4. If two origins are equally supported, I'm shown both, and a tied process is listed in each of its
   launches.
5. Environment values are never printed. README.md gives the two limits that the owner has accepted.
6. A rare clue never counts for less than a common one of its kind.
7. Every orphan that I ask about is in the drawing and in a listed launch, and the evidence that's given
   for a link is true.
8. I'm shown all of a session's best matches if it has no origin, or if they're stronger than its link
   from weighed clues. A match never looks like a link or changes one, and its evidence is true of both
   sessions.
9. `--ids` gives only processes that are in exactly PID's launches, and never one that I'm running
   under, by what /proc shows or by my own links. It names all that it leaves out below them. whence
   itself never sends a signal.
10. Raising `--at-least` never adds an ID to a list that I was given.
11. A session whose origin I've stated gets no other origin, and no `--at-least` cuts that link.
12. A running process's pipes and variables are either counted or listed as unread.

## Other rules that a user would notice

### Orphans and the drawing
- A process counts as an orphan if its parent adopts orphans, even if that parent really started it,
  as init starts a service. Those parents are process 1, any named systemd, any given by `--reaper`,
  and any with a child that's in another session and doesn't lead it, unless the parent may have left
  that session itself. A child that was left behind in that way counts as part of its parent's family.
- An account's processes are those with its real user ID. Kernel threads and whence are left out, so
  `--reaper` refuses their IDs too, unless they have a visible child.
- If /proc is mounted with hidepid, a session's leader that's hidden is drawn as vanished. A process
  whose parent is hidden isn't an orphan, so it gets no match, even at the top of a tree.
- The processes asked about are drawn with their descendants, and with every ancestor of those.
- A zombie's threads go by the kernel's count, which includes any dead ones that a debugger has yet to
  collect. Until it does, the process isn't marked.
- Times are in UTC, and may be up to two seconds early. A placeholder's "started by" never rests on IDs.

### Clues
- Variables that each shell or login sets afresh aren't clues: `_`, SHLVL, HOME, USER, LOGNAME, SHELL,
  MAIL, LANG, TERM, COLORTERM and LS_COLORS. Named pipes aren't either.
- An environment counts as unread if any entry lacks an `=`, since it has been written over.
- If a process's main thread has exited, its pipes and variables are those of the first other thread
  that's still running once it has been read. If there's none, both count as unread.
- A clue doesn't divide a session if all of its families hold it, or may in what couldn't be read. A
  family that wasn't looked into, since it's another account's or left out by `--only`, holds nothing.

### Origins
- Only a session's leader is inferred to be a running ancestor, or a process whose session has no ID
  in this namespace. Orphans that only share clues are drawn as relatives, below a placeholder.
- Other sessions can be traced to a linked orphan whose session has no ID, as to a running leader. None
  is traced to a linked session whose leader has vanished, but it can still be a closest match.
- A vanished leader gets no origin whose ID shows that it started later, by clues or by `--link`, even
  if that process is older than all that's left in the session.
- A placeholder is credited with just the clues that all of its children hold.
- Launchers that are already connected through a tie get no common ancestor for their own sake.
- Sessions from different logins are never grouped or matched, nor is one with a login and one without.

### Matches
- A session's matches are the same whichever processes are drawn. A match may be drawn above the
  session, but one that's below it in the whole tree is left out, even if I didn't ask about that branch.
- Matches that tie are ordered as trees are, by the oldest process that's left in each session.
- A tied session shows its matches on each of its lines, with the same numbers.
- A launcher has no matches, in the drawing or in a launch's heading.

### Launches and `--ids`
- Of launches with the same processes, one that has no `from` is listed first. A launch whose processes
  are the first few of another's comes before it.
- If several named processes are in no launch, the first on the command line is the one that's refused.
- I'm running under whence's parent, its session's leader and the origin that I stated for its session,
  and theirs in turn. That takes in a parent that adopts orphans, but no origin that rests on weighed
  clues. If a linked orphan's session has no ID, its origin only counts if I'm running under that orphan.
- A zombie or another account's process that's only in a separate launch is named with `separate launch`.
  A separate launch isn't named if it only hangs below processes that are left out themselves.
- If PID is a zombie, `--ids` may print nothing and still exit with 0.

### Stated links
- A stated origin may be any process that's old enough. The stated links from one origin share a number.
- Links are checked after `--reaper` and the processes that I name are found, even if the account has no
  orphans.
- Giving the same `--link` twice links its session twice. Its two IDs are digits alone, with no sign.

### Options and warnings
- If `--ids` or `--at-least` is given twice, the last counts. Points that don't fit in 63 bits are a
  wrong option.
- Warnings come last, and the exit code is still 0. They list the environments and pipes that couldn't be
  read, and then say that processes are hidden, if process 1 is. A refusal comes with no warnings.
