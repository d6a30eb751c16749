# Reviews

## 2027-01-08, at ab8a9ae

Three bugs. Each needs damage, or a log that's overwritten while in use. None was found in `export --limit`.

### Bugs, worst first

**1. A log that's overwritten during an ingest can save a trial that's in neither log, for good.**

    log() { awk -v from=$1 'BEGIN { print "event,trial,participant,data"
      for (n = from; n < from + 2000000; n++)
        print "trial," n "," int(n/25) ",task=stroop response_ms=512 by=" int(n/25) }'; }
    log 1 > day1.csv; log 2000001 > day2.csv; cp day1.csv today.csv
    sample init z --size 2000000
    sample ingest z today.csv & sleep 0.3; kill -STOP $!; cp day2.csv today.csv; kill -CONT $!; wait
    sample ingest z day1.csv
    sample export z | awk -F, 'NR > 1 && $3 != "task=stroop response_ms=512 by=" $2'

- Right: the last line prints nothing, since README.md says that data is exported unchanged. The first ingest
  may fail, but sending its log again should then give that log's sample (rule 1 in NOTES.md).
- Seen: `328246,13129,task=stroop response_ms=512 broop response_ms=512 by=92431`. Participant 13129's trial has
  participant 92431's data, where 92431's withdrawal wouldn't reach it. The first ingest exited with 1, but
  blamed a gap on the line after. The second exited with 0, and skipped the bad trial as a repeat.
- It depends on timing: 3 runs of 6 as above (sleeping 0.3 to 0.8 s), and 1 of 8 without the two `kill`s.

**2. Another feed gets past a feed's stuck withdrawal, and the advice that `export` gives then never works.**

    sample init s --size 100 --seed 7; sample feed s --until 50 --active 1
    # Flip a bit of byte 7300 of s/sample.pages.
    sample feed s --until 100 --active 1 --withdraw-every 60   # exit 1: participant 2 is stuck after trial 59
    sample feed s --until 100 --active 1
    # Flip it back.
    sample feed s --until 100 --active 1 --withdraw-every 60
    sample export s

- Right: the feed without `--withdraw-every` doesn't get beyond trial 59. README.md says "Other feeds, logs and
  withdrawals are refused too", and that after the repair and the rerun the sample is what it would have been,
  which here has `withdrawals 1` and `unpaired 0`. (NOTES.md lets a rerun with other options give another
  sample, but doesn't say that it may pass a stuck withdrawal.)
- Seen: that feed exits with 0 at `arrivals 100`. The rerun exits with 0 and `withdrawals 0`, and `export` still
  says to "run again the feed with participant 2's withdrawal after trial 59". `withdraw s 2` frees the folder,
  but with `unpaired 25` and a different export.

**3. `status` fails while a withdrawal is stuck, if part of that withdrawal was saved.**

    sample init p --size 5
    printf 'event,trial,participant,data\ntrial,1,1,a\ntrial,2,1,b\n' | sample ingest p -
    # Flip a bit of byte 4100 of p/sample.pages.
    printf 'event,trial,participant,data\nwithdrawal,,1,\n' | sample ingest p - --batch 1   # exit 1
    sample status p

- Right: the counts, as without `--batch 1`. NOTES.md says "`status` and `init` aren't refused on account of a
  stuck withdrawal."
- Seen: exit 1, with "row 0 doesn't match its checksum, so participant 1's withdrawal is stuck". A plain
  `withdraw` of someone with 300,000 sampled trials leads to the same.

### For the owner to decide

Each of these was seen, and is either a named gap or not ruled out.

- **An old page brings withdrawn trials back.** After a withdrawal, copy one page of slots from an earlier backup
  into `sample.pages`, as someone might to "put the damaged bytes right". `export` prints the withdrawn trial and
  exits with 0. So does `--limit`, if the hole had been filled. `withdraw` says "already withdrawn", and leaves it.
- **A withdrawal that ingest has read can be lost without a word about it.** Send `withdrawal,,1,` and then a trial
  that meets damage, or stop a live ingest with SIGTERM within half a second of the row. The next export has
  participant 1's trials. (So it does if the withdrawal is after a bad row, which the last ticket settled.)
- **A live ingest follows a renamed folder.** After `mv trials old; cp -r old trials`, its withdrawals go to `old`,
  and `export trials` still has those trials.
- **`export a --out b/state` ruins sample b,** and exits with 0. Only the exported sample's own folder is protected.
- **`kill -9` of `export --out` leaves trials in a hidden file,** which no withdrawal reaches.
- **Another experiment's log is accepted.** Its early trials are skipped as repeats, and the rest join the sample.
- **A mistyped withdrawal is final** by the time that the warning says "check the number".
- **Quick checks keep seeing the same trials.** With 100,000 slots, `--limit 200` after 1 million arrivals and
  after 1.1 million had 182 trials in common. Each pick is fair, but there's no way to ask for a fresh one.
- **Data such as `=1+1` is exported as it is,** and the ticket's checks open exports in a spreadsheet.

Two small things: `--limit 72057594037927937` is rightly refused, but with "must be at least 1", and
`--out >(cat)` fails with "access is denied".

### Tried, with nothing found

- 3,000 logs against a separate parser, for their data, exit code and line number. They had quotes, CRs, NULs,
  byte-order marks, rows inside data, rows near 1,000 bytes, and stray or missing bytes.
- 600 histories with 688 real kills, extreme seeds and participants, and many batch sizes. Each gave the unkilled
  sample, with no withdrawn data in any file. Limits of 1, 2, half, and around the sample's count gave that many
  of its rows in order, the same with `--out` and from a second folder, and changed no file.
- The fairness of `--limit`: every pair of trials after withdrawals, over 4,500 seeds, and 100,000 of 3 million.
- 5,200 damaged bytes before a feed or an ingest and some withdrawals, then repair and reruns. None panicked or
  stayed stuck, and nothing was exported after a failed `withdraw`. A `sample.pages` cut short is refused by
  `export`, though not by `status` or a feed.
- Logs that grow, are cut short or are renamed while read, a pipe that's idle for five minutes in mid-row, an
  ingest that's stopped and resumed, exports piped into ingest, and `--out` through links, to devices and under `nohup`.
- 6 million trials into 3 million slots (15 s), 3 million random participants (23 s), and withdrawing someone
  who has a million slots (3 s).
