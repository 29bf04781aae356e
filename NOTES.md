# Notes

## Open questions about the spec
None.

## Rules that must always hold
1. A key is trusted only after it was in every observation for a full hold-down, with no gap longer
   than the query interval. A gap restarts its wait. The one exception is a key that's adopted.
2. A revoked key is never trusted again, even if it's forgotten or comes back without the bit, unless
   the operator chooses to start afresh. Restoring an older state undoes no revocation that the
   program's anchor file shows.
3. A trusted key stays trusted until it's revoked or the operator forgets it, even while it's missing.
4. The anchor file is replaced only after the state that justifies it is saved.
5. An anchor file with no trusted key is never written. An alarm is raised instead.
6. A restart or a crash loses no observation, and every hold-down resumes where it left off.
7. A key's tag is the standard checksum, and its revoke bit is read apart from its other flags.
8. No key is trusted ahead of a waiting observation that's dated within its hold-down and lacks or
   revokes it. That covers any that arrived before the one that gives the trust. An adopted key has
   no hold-down.
9. A silence longer than the query interval always raises an alarm.
10. Only `--adopt` adopts a key. It gives trust only to keys that the anchor file already lists, and
    never to one that's revoked, or that a waiting observation would revoke.
11. Adopting is all or nothing, even if it's killed. It isn't an observation: it restarts no wait,
    makes no file late, doesn't end a silence, and leaves the waiting files where they are.
12. Only `--forget` forgets a key, and it changes only the key that's named. Every other key keeps its
    trust, or its wait.
13. A forgotten key gets no trust without a whole new hold-down, unless it's adopted anew.
14. Forgetting is all or nothing, even if it's killed. It isn't an observation: it makes no file late,
    doesn't end a silence, and leaves the waiting files where they are.
15. When `--forget` exits with 0, the anchor file has nothing about the key that was named.

## Other rules
- The resolver checks the signatures. It drops only key sets that it validated, with a revoke bit only
  on a key that signed the set. So a wait isn't restarted when the key that vouched for it is revoked.
- Unless they're adopted, the first keys wait out a hold-down like any others. Until one is trusted,
  the program raises the alarm that none is, and leaves the operator's own anchor file alone.
- When the last trusted key is revoked, the old anchor file stays, and still lists it. That alarm
  repeats until a new key is trusted.
- A key is its algorithm and its public key, so the same public key under another algorithm number is
  another key. The anchor file gives a key the flags it was last seen with.
- Only a key with the zone and SEP flags counts as present. The revoke bit counts on any key, even
  one that's new or waiting, and even if the same set also lists the key without it.
- Hold-downs are measured by the observations' own times, so one ends only at an observation, and a
  backlog counts in full. A gap of exactly the query interval is allowed.
- A changed `--hold-down` applies to waits under way. A changed `--query-interval` applies to later gaps.
- A revoked key is shown as removed at the first new observation that lacks it a hold-down or more
  after it was revoked, or after a new observation last listed it. A late revocation counts from its
  own date, even if newer observations had listed the key. The key stays in the state forever.
- The files that are waiting are applied in order of time and then of name, and the anchor file is
  then written once. It's also put right at startup, and isn't touched if it's already right.
- Files that arrive whole and oldest first give the same answer as if they'd been waiting at the start,
  however fast they come. But the anchor file may be written along the way, and a file can be late if
  another of the same time has been applied, or if it arrives in a burst with one that's rejected.
- A file that arrives while the folder is being read holds up those that are no older, but only until
  the folder is read again, which is at once. So no stream of whole files delays a revocation longer.
- If any of the waiting files of one time lacks a key, that key's wait restarts, whatever their names.
  All but the first of them are late.
- An observation that's no newer than the newest one applied is late. It can revoke a key, or restart
  the wait of a key that it lacks, and does nothing else.
- A late observation that arrives after trust was given doesn't undo it.
- A file is rejected if it's malformed, unreadable, not a regular file, over 1 MiB, or dated
  more than five minutes ahead. One with no `end` is first given a minute since it was last written,
  but no time if its modified time is a minute or more ahead, as it may be on a network disk.
  It replaces any file of the same name in `rejected/`.
- While a file is unfinished, the whole ones wait for it, whatever their modified times. So even a
  revocation can be held up, for little over a minute from when this run of the program first finds
  it whole. When one file's wait is up, those that are no newer go with it. None waits beside a
  rejected file.
- While a file is still unfinished, an observation can't end a key's hold-down unless that file
  has a later date, or already lists the key and nowhere revokes it. A last line with no line end can
  only count against a key. The key goes on waiting until the next observation, so a file that's
  forever being rewritten may keep a new key waiting. A file that has just arrived out of order holds
  a key back in the same way.
- A rejected file restarts every wait, since it may have lacked the key, and the files that were
  waiting with it count toward none.
- If a rejected file's only fault is its date, its revocations count, and are saved before it's moved.
  Its date counts for nothing: no file is late because of it, and a key that it revokes is taken to
  have been last listed at the newest observation. A file with any other fault revokes nothing.
- If a file can't be set aside, as when `rejected` is a plain file or a link, the program exits with 1
  and says why. Each start still applies the revocations that are waiting.
- Folders, and names that begin with a dot, are ignored.
- If `--observations` no longer leads to the folder that's being watched, the program exits with 1
  within about ten seconds. A restart takes up the folder that's there now.
- If the clock is behind the newest observation by more than the query interval plus five minutes
  when another arrives, every wait restarts, and new observations aren't taken to be late. The
  newest observation then counts as a query interval old.
- Silence is counted from the newest observation's own time, or from the start if there's none. Late
  and rejected files don't end it, and nor does a newer observation that's itself too old.
- Its alarm changes no key and no file. It comes once the waiting files are dealt with, so there's
  none for a silence that ended while the program was stopped. Files that are unfinished or still
  arriving put it off by little over a minute at most. It repeats once each query interval, and after
  a restart.
- A clock that's set back doesn't hide a silence: the alarm also comes once this run has gone a query
  interval without a new observation, plus up to five minutes if the newest was dated ahead.
- The program won't start on a damaged state, another zone's state, a state folder that's in use, or
  an anchor file that it couldn't write, or couldn't replace by a rename. That includes another
  owner's in a sticky folder, unless it has the privilege, and one that's append-only or a mount point.
- With no state file, it won't start if the anchor file begins with `; Written by holddown`, or can't
  be read. It saves nothing and leaves the observations alone. Otherwise it starts afresh, with a
  warning that mentions `--adopt`, and knows of no revocations. That's so even if a state was lost.
- With a state file, it won't start if the anchor file can't be read, or if it begins with
  `; Written by holddown` and a comment shows a key as revoked or removed that the state doesn't.
  Adopting and forgetting stop too, and no file changes. A state that's ahead of the file is accepted.
- A key's comment is followed by `;   sha256 DIGEST`, of its algorithm and public key, if its flags
  aren't 257. So is a revoked key's, if its tag is shared or another revoked key has been forgotten.
- Earlier releases wrote no digests. Until such a file is rewritten, its comments are matched by tag
  alone, with the keys' flags taken to be 257. For revocations, their present flags are tried too.
- The anchor file can't be the state file or be in the folder of observations, even through a link.
- The lock is on the state's folder, so a second copy can start if that folder is replaced.
- The log names a key by its tag without the revoke bit. A revocation also gives its record's tag.
- A change is logged before it's saved, so after a crash it may be logged twice.
- Adopting counts the revocations in each waiting file that's well formed, even if it's dated ahead or
  would be held up by an unfinished one. A file that's unfinished or has any other fault revokes
  nothing.
- Adopting revokes a trusted key that a waiting observation would revoke, even if the anchor file
  doesn't list it. It logs that, but prints no line for it. Any other unlisted key keeps its state.
- A key that adopting revokes is taken to have been last listed at the newest observation.
- Adopting prints the tag of a key's first record, and an adopted key has that record's flags until
  it's next seen. `ADDPEND` counts only in capitals, and only on the record's own line.
- The anchor file that's adopted may have CR LF line ends, indented records, and any bytes in a comment.
- An adoption takes effect when the state is saved. If it's stopped or fails after that, adopting again
  or a normal start writes the anchor file.
- Forgetting takes effect when the state is saved, which rule 4 puts first. If it's stopped or the disk
  fails after that, the anchor file still shows the key until it's forgotten again, or until a normal
  start. Meanwhile, adopting would take the key's record anew.
- If no key has the tag but the anchor file has a comment for it, forgetting just rewrites that file,
  with the usual line. It refuses if no key is trusted, or if the comment may be about a key that's
  still on the books under another tag, as when its flags changed just before a kill.
- Forgetting doesn't read the waiting files. They count toward the key's new hold-down, and a revocation
  in one of them, of that key or another, takes effect at the next start or adoption.
- A revoked key that's forgotten has no tag for `--forget` to match. Its comment comes back if an
  observation that isn't late lists it.
- A run forgets one key. If any other option is given twice, the last counts.
- No key can be forgotten while none is trusted, and nor can either of two that share a tag, even if
  the other is revoked.
