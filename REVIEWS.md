# Reviews

## 2027-01-07, at db0a619
Two bugs, of which the first is serious. Keys A, B, C and D, and the days, are TICKET.md's. Runs have
`--query-interval 25h --hold-down 2d` unless another is given.

**Tried, with the built program.** 600 random runs of drops, starts, adoptions and about 4,000 uses of
`--forget`, against a model written for this review, with no difference. Odd TAGs, three forgets at
once, a kill at each rename, and a failure at each sync and rename. A state that's cut short, lost or
replaced, a linked anchor file, odd file names and kinds, subfolders that come and go, and dates from
the year 0 to 9999. Backlogs of up to 8,760 files, moved in while it was stopped and while it ran.

### Bugs
**1. Files that arrive in order while it runs are applied out of order, so a key is trusted without a
hold-down.** Move in 800 hourly observations, oldest first, of which every 48th lacks B:

```sh
A=AQEBAQEBAQEBAQEBAQEBAQEBAQEBAQEBAQEBAQEBAQE= B=AgICAgICAgICAgICAgICAgICAgICAgICAgICAgICAgI=
mkdir in backlog
for n in $(seq 800); do
  t=$(date -u -d @$((1577836800 + 3600 * (n - 1))) +%FT%TZ)
  { echo "seen $t"; echo "257 15 $A"; [ $((n % 48)) = 0 ] || echo "257 15 $B"; echo end; } > backlog/$t.keys
done
timeout 5 holddown --observations in --state state --anchors anchors \
  --query-interval 25h --hold-down 2d 2> log &
sleep 1; mv backlog/*.keys in/; wait; cat anchors
```
- Right: B gets no record, since it's never present for more than 46 hours (SPEC.md, and rules 1 and 8
  in NOTES.md). Each file is whole and in the folder before the next, so none is late. With the `mv`
  before the start, that's the answer in 20 runs of 20.
- Seen: B got its record, with no alarm, in 9 runs of 34, on ext4. In one, the file for
  2020-01-23T01:00 ended B's hold-down. The one for 2020-01-22T23:00, which lacks B and was moved in
  before it, was then logged as `late observation`. With the default hold-down, 8,760 files, and every
  720th lacking B, B was trusted in 8 runs of 20.
- It also withholds trust that's due. With 800 hourly files that all have both keys,
  `--query-interval 90m` and the default hold-down, A should be trusted. It logged gaps that the files
  don't have, and trusted no key in 19 runs of 20.
- Files were wrongly late in 9 runs of 20 with 300 files, and in none with 100. A `cp` of 2,000 made
  some late too.

**2. A refusal promises that a start will rewrite the anchor file, when it won't.** This is minor.
Adopt A. Start, and drop day 0 with A and C, and then day 1 with only A revoked. Stop, and forget 13376.
- Right: it exits with 1, and makes no such promise. No key is trusted, so no start can rewrite the file.
- Seen: `no key has that tag. The anchor file still shows it, until a normal start rewrites that file`.
  README.md says that a normal start then finishes the job. After one, the file was unchanged.
- It can be a record that stays. Adopt A and B, leave day 0 waiting with only A revoked, and kill
  `--forget 9264` between its two renames. Forgetting again gives that message, and B still has its
  record after a start, which does raise the alarm.

### For the owner to decide
README.md or NOTES.md names each of these gaps. Each was seen, and could hurt a user.
- **A killed `--forget` can be half done,** though the ticket says all or nothing. Adopt A and B, and
  kill `--forget 9264` between its two renames. The resolver's file keeps B's record, forgetting again
  exits with 1 and leaves it, and `--adopt` then trusts B anew. A disk failure there exits with 1 with
  the state changed. Should forgetting again finish the job?
- **A backlog undoes `--forget` at once.** Adopt A and B, leave days 0 to 2 waiting with both, and
  forget 9264. The next start trusts B again, on observations that were all made before it was
  forgotten. Should only later ones count?
- **`--forget` can leave only a key that's about to be revoked.** Adopt A and B, and leave day 0 waiting
  with A revoked, and B. `--forget 9264` succeeds with no warning. After a start, the anchor file has
  only the revoked A, until a new key is trusted. Adopting looks at waiting revocations. Should this?
- **A revoked last key stays in the anchor file,** with the alarm, and `--forget` can't take it out.
- **A trusted key can't be forgotten if its tag is shared,** even with a key that was revoked and
  removed. D stays trusted beside a removed A, and nothing but starting afresh or a revocation ends that.
- **`--forget 5152 --forget 9264` exits with 0 and leaves 5152 trusted.** Should it be a wrong command line?
- **A revoked public key can be trusted again.** A, revoked under algorithm 15, was trusted after a
  hold-down under 16. It was also trusted after the state was lost, if no anchor file had been written.
- **A revocation in a file that's cut short is lost.** The file is rejected, and the key stays trusted.
- **Trust isn't undone by a late file that lacks the key,** even one that's dated within its hold-down.
- **If the state's folder is replaced while it runs, `--forget` gets past the lock.** It printed
  `forgotten`, and the running copy put the key's record back at the next observation.
- **A file that's forever being rewritten keeps a new key waiting** past its hold-down, and the log
  doesn't say why.
