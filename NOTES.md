# Notes

## Open questions about the spec
None.

## Rules that must always hold
1. A key is trusted only after it was in every observation for a full hold-down, with no gap longer
   than the query interval. A gap restarts its wait, and a forgotten key needs a whole new one. The one
   exception is a key that's adopted.
2. No key is trusted ahead of a waiting observation that's dated within its hold-down and lacks or
   revokes it. That covers any that arrived before the one that gives the trust. An adopted key has
   no hold-down.
3. A revoked key is never trusted again, even if it's forgotten or comes back without the bit, unless
   the operator chooses to start afresh. Restoring an older state undoes no revocation that the
   program's anchor file shows.
4. A trusted key stays trusted until it's revoked or the operator forgets it, even while it's missing.
5. The anchor file is replaced only after the state that justifies it is saved.
6. An anchor file with no trusted key is never written. An alarm is raised instead.
7. A restart or a crash loses no observation, and every hold-down resumes where it left off.
8. A key's tag is the standard checksum, and its revoke bit is read apart from its other flags.
9. A silence longer than the query interval always raises an alarm.
10. Only `--adopt` adopts a key. It gives trust only to keys that the anchor file already lists, and
    never to one that's revoked, or that a waiting observation would revoke.
11. Only `--forget` forgets a key, and it changes only the key that's named. When it exits with 0, the
    anchor file has nothing about that key.
12. Adopting and forgetting are all or nothing, even if they're killed: each takes effect when the state
    is saved. Neither is an observation, so it restarts no other key's wait, makes no file late, doesn't
    end a silence, and leaves the waiting files where they are.

## Other rules
These are the ones that neither SPEC.md nor README.md gives.

### Keys
- Only a key with the zone and SEP flags counts as present, and the anchor file gives it the flags that
  it was last seen with. The revoke bit counts on any key, even one that's new or waiting, and even if
  the same set also lists the key without it. Revoking one key doesn't restart another's wait.
- Hold-downs are measured by the observations' own times, so one ends only at an observation, and a
  backlog counts in full. A gap of exactly the query interval is allowed. A changed `--hold-down` applies
  to waits under way, and a changed `--query-interval` to later gaps.
- A revoked key is shown as removed at the first new observation that lacks it a hold-down or more
  after it was revoked, or after a new observation last listed it. A late revocation counts from its
  own date, even if newer observations had listed the key. One from a rejected file or an adoption counts
  from the newest observation. The key stays in the state forever.

### Observations
- Folders, and names that begin with a dot, are ignored. The other waiting files are applied in order of
  time and then of name, and the anchor file is then written once. It's also put right at startup, and
  isn't touched if it's already right.
- An observation that's no newer than the newest one applied is late. It can revoke a key, or restart
  the wait of a key that it lacks, and does nothing else. Of the waiting files of one time, all but the
  first are late, and a key's wait restarts if any of them lacks it.
- Files that arrive whole and oldest first give the same answer as a backlog, however fast they come,
  though the anchor file may be written along the way. But a file can be late if another of the same
  time has been applied, or if it arrives in a burst with one that's rejected. One that arrives while
  the folder is being read holds up those that are no older, but only until the folder is read again,
  which is at once.
- A file with no `end` is unfinished for a minute after it was last written. It gets no time if its
  modified time is a minute or more ahead, as it may be on a network disk. The whole files wait for it,
  whatever their own modified times, so even a revocation can be held up for little over a minute from
  when this run first finds it whole. When one file's wait is up, those that are no newer go with it.
- An observation can't end a key's hold-down while a file is unfinished or has just arrived, unless that
  file has a later date, or already lists the key and nowhere revokes it. A last line with no line end
  can only count against a key. The key goes on waiting until the next observation.
- A file is rejected if it's malformed, abandoned, unreadable, not a regular file, over 1 MiB, or dated
  more than five minutes ahead. Its date makes no other file late. The files beside it are applied at
  once, and count toward no hold-down.
- A rejected file replaces any of the same name in `rejected/`. If it can't be set aside, as when
  `rejected` is a plain file or a link, the program exits with 1 and says why, after it has saved the
  revocations that are waiting.

### Clocks and silence
- The clock counts as set back if it's behind the newest observation by more than the query interval
  plus five minutes when another arrives. Every wait then restarts, and the newest observation counts as
  a query interval old, so that new ones aren't late.
- Silence is counted from the newest observation's own time, or from the start if there's none. Late and
  rejected files don't end it, and nor does a newer observation that's itself too old. In case the clock
  is set back, the alarm also comes once this run has gone a query interval without a new observation,
  plus up to five minutes if the newest was dated ahead.
- That alarm changes no key and no file, and is raised again after a restart. It comes once the waiting
  files are dealt with, so there's none for a silence that ended while the program was stopped. Files
  that are unfinished or still arriving put it off by little over a minute at most.

### Starting
- The program won't start on a damaged state, another zone's state, or an anchor file that it can't read,
  write, or replace by a rename. That includes a folder, another owner's file in a sticky folder unless it
  has the privilege, and one that's append-only or a mount point. The anchor file can't be the state file
  or be in the folder of observations, even through a link.
- The state is compared only with an anchor file that begins `; Written by holddown`, and one that's
  ahead of the file is accepted. A fresh start logs a warning that mentions `--adopt`.
- A key's comment is followed by `;   sha256 DIGEST`, of its algorithm and public key, if its flags
  aren't 257. So is a revoked key's, if its tag is shared or another revoked key has been forgotten.
  Earlier releases wrote no digests. Until such a file is rewritten, its comments are matched by tag
  alone, with the keys' flags taken to be 257, and for revocations their present flags are tried too.
  That can rarely accept an old state or refuse a good one.
- If an option other than `--forget` is given twice, the last counts.

### Adopting and forgetting
- Adopting counts the revocations in each waiting file that's well formed, even if it's dated ahead or
  would be held up by an unfinished one, and in no other.
- Adopting prints the tag of a key's first record, and an adopted key has that record's flags until
  it's next seen. `ADDPEND` counts only in capitals, and only on the record's own line. The file may have
  CR LF line ends, indented records, and any bytes in a comment.
- If either is stopped after the state is saved, running it again or a normal start writes the anchor
  file. So `--forget` accepts a tag that no key has if that file has a comment for it, unless no key is
  trusted, or the comment may be about a key that's still on the books under another tag.
- A revoked key that's forgotten has no tag for `--forget` to match, until an observation that isn't
  late lists it.

### The log
- The log names a key by its tag without the revoke bit, and a revocation also gives its record's tag.
  A change is logged before it's saved, so after a crash it may be logged twice.
