# Reviews

## 2027-01-07, at db0a619
Two bugs, of which the first is serious. Keys A, B, C and D, and the days, are TICKET.md's. Runs have
`--query-interval 25h --hold-down 2d` unless another is given.

**Tried, with the built program.** 600 random runs of drops, starts, adoptions and about 4,000 uses of
`--forget`, against a model written for this review, with no difference. Odd TAGs, three forgets at
once, a kill at each rename, and a failure at each sync and rename. A state that's cut short, lost or
replaced, a linked anchor file, odd file names and kinds, subfolders that come and go, and dates from
the year 0 to 9999. Backlogs of up to 8,760 files, moved in while it was stopped and while it ran.

### Bugs
**1. Files that arrive in order while it runs are applied out of order, so a key is trusted without a
hold-down.** Move in 800 hourly observations, oldest first, of which every 48th lacks B:

```sh
A=AQEBAQEBAQEBAQEBAQEBAQEBAQEBAQEBAQEBAQEBAQE= B=AgICAgICAgICAgICAgICAgICAgICAgICAgICAgICAgI=
mkdir in backlog
for n in $(seq 800); do
  t=$(date -u -d @$((1577836800 + 3600 * (n - 1))) +%FT%TZ)
  { echo "seen $t"; echo "257 15 $A"; [ $((n % 48)) = 0 ] || echo "257 15 $B"; echo end; } > backlog/$t.keys
done
timeout 5 holddown --observations in --state state --anchors anchors \
  --query-interval 25h --hold-down 2d 2> log &
sleep 1; mv backlog/*.keys in/; wait; cat anchors
```
- Right: B gets no record, since it's never present for more than 46 hours (SPEC.md, and rules 1 and 8
  in NOTES.md). Each file is whole and in the folder before the next, so none is late. With the `mv`
  before the start, that's the answer in 20 runs of 20.
- Seen: B got its record, with no alarm, in 9 runs of 34, on ext4. In one, the file for
  2020-01-23T01:00 ended B's hold-down. The one for 2020-01-22T23:00, which lacks B and was moved in
  before it, was then logged as `late observation`. With the default hold-down, 8,760 files, and every
  720th lacking B, B was trusted in 8 runs of 20.
- It also withholds trust that's due. With 800 hourly files that all have both keys,
  `--query-interval 90m` and the default hold-down, A should be trusted. It logged gaps that the files
  don't have, and trusted no key in 19 runs of 20.
- Files were wrongly late in 9 runs of 20 with 300 files, and in none with 100. A `cp` of 2,000 made
  some late too.

**2. A refusal promises that a start will rewrite the anchor file, when it won't.** This is minor.
Adopt A. Start, and drop day 0 with A and C, and then day 1 with only A revoked. Stop, and forget 13376.
- Right: it exits with 1, and makes no such promise. No key is trusted, so no start can rewrite the file.
- Seen: `no key has that tag. The anchor file still shows it, until a normal start rewrites that file`.
  README.md says that a normal start then finishes the job. After one, the file was unchanged.
- It can be a record that stays. Adopt A and B, leave day 0 waiting with only A revoked, and kill
  `--forget 9264` between its two renames. Forgetting again gives that message, and B still has its
  record after a start, which does raise the alarm.

### For the owner to decide
README.md or NOTES.md names each of these gaps. Each was seen, and could hurt a user.
- **A killed `--forget` can be half done,** though the ticket says all or nothing. Adopt A and B, and
  kill `--forget 9264` between its two renames. The resolver's file keeps B's record, forgetting again
  exits with 1 and leaves it, and `--adopt` then trusts B anew. A disk failure there exits with 1 with
  the state changed. Should forgetting again finish the job?
- **A backlog undoes `--forget` at once.** Adopt A and B, leave days 0 to 2 waiting with both, and
  forget 9264. The next start trusts B again, on observations that were all made before it was
  forgotten. Should only later ones count?
- **`--forget` can leave only a key that's about to be revoked.** Adopt A and B, and leave day 0 waiting
  with A revoked, and B. `--forget 9264` succeeds with no warning. After a start, the anchor file has
  only the revoked A, until a new key is trusted. Adopting looks at waiting revocations. Should this?
- **A revoked last key stays in the anchor file,** with the alarm, and `--forget` can't take it out.
- **A trusted key can't be forgotten if its tag is shared,** even with a key that was revoked and
  removed. D stays trusted beside a removed A, and nothing but starting afresh or a revocation ends that.
- **`--forget 5152 --forget 9264` exits with 0 and leaves 5152 trusted.** Should it be a wrong command line?
- **A revoked public key can be trusted again.** A, revoked under algorithm 15, was trusted after a
  hold-down under 16. It was also trusted after the state was lost, if no anchor file had been written.
- **A revocation in a file that's cut short is lost.** The file is rejected, and the key stays trusted.
- **Trust isn't undone by a late file that lacks the key,** even one that's dated within its hold-down.
- **If the state's folder is replaced while it runs, `--forget` gets past the lock.** It printed
  `forgotten`, and the running copy put the key's record back at the next observation.
- **A file that's forever being rewritten keeps a new key waiting** past its hold-down, and the log
  doesn't say why.

## 2027-01-07, second review, at 478df33
Three more bugs. The first can give trust wrongly, but needs a file that takes over a minute to write.
Keys, days and options are as above. The code hasn't changed, so the two bugs above still stand.

**Tried, with the built program.** About 1,700 runs with a SIGTERM, a SIGKILL or an I/O error at each
file call in turn, in a start with a backlog and in an adoption. Running it again always gave the same
files as an undisturbed run. A clock that's set back a day, to 1970, and after a jump of ten years.
Slow writers, in real time. File permissions, with root's capabilities dropped. A closed or full log,
linked and nested folders, odd periods and times, and a leap second. A backlog of 200,000 files took
4 seconds. Not tried: a real power cut, a network disk, or a user other than root.

### Bugs
**1. A key gains trust ahead of an unfinished file that revokes it.**

```sh
A=AQEBAQEBAQEBAQEBAQEBAQEBAQEBAQEBAQEBAQEBAQE= C=AwMDAwMDAwMDAwMDAwMDAwMDAwMDAwMDAwMDAwMDAwM=
run="holddown --observations in --state state --anchors anchors --query-interval 25h --hold-down 2d"
drop() { printf 'seen 2020-01-0%sT00:00:00Z\n257 15 %s\n257 15 %s\nend\n' $1 $A $C > in/$1.keys; }
mkdir in; echo ". IN DNSKEY 257 3 15 $A" > anchors; $run --adopt
drop 1; drop 2; timeout 110 $run & sleep 1
echo 'seen 2020-01-02T12:00:00Z' > in/slow.keys; drop 3
sleep 30; printf '257 15 %s\n385 15 %s\n' $A $C >> in/slow.keys; wait; cat anchors
```
- Right: C gets no record. A file that's dated within its hold-down is waiting, and has it only with
  the revoke bit. If that file just leaves C out, C isn't trusted, and a revocation says more against
  a key than that. NOTES.md lets a hold-down end if the file "already lists the key", which can't be
  meant to cover this.
- Seen, in 4 runs of 4: after a minute, `3.keys` ended C's hold-down, and C got its record. `slow.keys`
  was then rejected, and C stayed trusted.
- If `end` is added at 75 seconds, C has its record until then, and is revoked. If C is also the only
  key, the first anchor file has C alone, and keeps it after the revocation, with the alarm.

**2. It starts on an anchor file that it can't replace, and `--forget` then fails half done.** Adopt A
and B. Give the anchor file (mode 660) and its sticky folder (mode 1770) to another owner, and to the
program's group. Run it without privileges, here by `setpriv --bounding-set -all --inh-caps -all`.
- Right: a start exits with 1 at once, since NOTES.md says that it won't start on "an anchor file that
  it couldn't write". `--forget 9264` exits with 1 and changes no file (TICKET.md).
- Seen: it starts with no warning, and runs until the anchor file has to change. When day 0 revoked A,
  it exited with `access is denied`, as did the next start, and the resolver's file kept A's record.
- `--forget 9264` exits with 1, but B is gone from the state, and still has its record.

**3. A key that's revoked by a late file is removed too soon.** This is minor, since only its comment
and the log are wrong. Adopt A and B, and apply days 0 to 5 with both. Then drop day 1 with A revoked,
and B, and then day 6 with B alone.
- Right: `; key 5152: revoked` until day 7. NOTES.md says "a hold-down after it was last listed", which
  was on day 5.
- Seen: `removed` on day 6, and logged as `it was absent for a full hold-down`.

### For the owner to decide
These are in addition to the list above. README.md or NOTES.md allows each, and each was seen.
- **Restoring an older state trusts a revoked key again, with no warning.** Adopt A and B, back up the
  state, revoke A, and lose the state. README.md says to restore it. The next start turns
  `; key 5152: revoked` into `valid`, with a record, and logs only `resumed` and `replaced the anchor
  file`. A forgotten key comes back too. Should it refuse a state that's behind the anchor file?
- **A refused adoption drops a revocation.** Adopt A, and change its record's flags to 385. `--adopt`
  exits with 1, since no key would be trusted, and the next start writes A back with 257, and no alarm.
- **An anchor file that's cut short is adopted.** With B's record cut after 20 characters of its key, it
  printed `key 5150: adopted`, and replaced the file. Should a key's size have to fit its algorithm?
- **Other zones' anchors are erased.** A normal run replaces an operator's file that has another zone's
  record, though `--adopt` would refuse it. Two zones that begin with the same `--anchors` each erase
  the other's keys, with no warning.
- **A clock that's set back can hide a gap.** With `--query-interval 3s --hold-down 4s`, show C at 0 and
  2 seconds, set the clock back 10 seconds, and show C 12 seconds later. The run raised the alarm for
  silence four times, and then trusted C. Should that alarm restart the waits?
- **A start with the clock behind, as before it's set at boot, rejects the whole backlog** as being in
  the future, and restarts every wait.
- **An unfinished file gets no time if its modified time is two minutes ahead,** as it may be on a
  network disk, though five minutes are allowed for its date. The waits restart, and its revocation is lost.
- **A revocation in a file that the program may not read is lost.** The file is rejected at once.
- **Until the first observation, restarts hide a silence.** After an adoption, runs that are each
  shorter than the query interval raise no alarm, though nothing ever arrives.
