# Reviews

Of the bugs below, two are still open: the exit code when counts can't be printed, and `status` failing while a
partly saved withdrawal is stuck. The others have been fixed, and so has the old page that brought trials back.

## 2027-01-08, at b2304f3: a second look at the same code

Four more bugs. Three are in the order of stuck withdrawals, and so need damage. The fourth is an exit code.
The three bugs in the review below are still open.

The inputs share these lines, and `flip FILE N` flips a bit of byte N, or flips it back:

    log() { printf '%s\n' event,trial,participant,data "$@"; }
    new() { sample init $1 --size 4; log trial,1,1,a trial,2,2,b trial,3,3,c trial,4,4,d | sample ingest $1 -; }

### Bugs, worst first

**1. A `withdraw` that gets stuck while a log is being resent stops that ingest partway.**

    new u; flip u/sample.pages 4100
    log withdrawal,,1, | sample ingest u -   # exit 1: stuck
    flip u/sample.pages 4100
    { log; sleep 1; echo withdrawal,,1,; sleep 1; echo withdrawal,,2,; } | sample ingest u - &
    sleep 0.5; sample withdraw u 3; wait     # The withdraw is stuck behind the log, as it should be.
    sample withdraw u 3; sample export u

- Right: the ingest succeeds, and only trial 4 is exported. NOTES.md says "The ingest that finishes it goes on to
  its log's end, ahead of any `withdraw` that was stuck behind it." It does if the `withdraw` came before it began.
- Seen: the ingest finishes participant 1's withdrawal, and exits with 1 without applying participant 2's. It and
  `export` then ask only for "participant 3's withdrawal", not for the log. After that, `export` exits with 0 and
  has `2,2,b`, a trial of someone who withdrew in the log. An ordinary file of 6 million rows did the same.

**2. If a resent log meets a second damaged row, `export` lists the commands in the wrong order.**

    log withdrawal,,1, withdrawal,,2, trial,5,5,e trial,6,6,f trial,7,7,g trial,8,8,h > day2.csv
    new s; flip s/sample.pages 4100; flip s/sample.pages 4230
    sample ingest s day2.csv; sample withdraw s 3   # Both are stuck, and only row 0 is reported.
    flip s/sample.pages 4100
    sample ingest s day2.csv                        # exit 1: row 1
    flip s/sample.pages 4230
    sample export s                                 # participant 3's withdrawal, "then the ingest"
    sample withdraw s 3; sample ingest s day2.csv; sample export s

- Right: the ingest is still listed first, and the export has trials 6, 5 and 8, as it does with no damage.
  README.md says that after the reruns, in the order listed, "The sample is then what it would have been."
- Seen: trials 7, 5, 6 and 8, with `unpaired 0` instead of 1, and no warning.
- Also, after that last `withdraw`, a log of just trials 5 to 8 is applied with exit 0, while participant 2's
  withdrawal after trial 4 is still stuck. NOTES.md says that it's "refused at any event that would get ahead".

**3. An ingest that starts while one stuck `withdraw` is being rerun gets ahead of the next one.**

    sample init v --size 1000001
    { log trial,1,2,b; seq -f 'trial,%.0f,1,a' 2 1000000; } | sample ingest v -
    flip v/state 10; sample withdraw v 1; sample withdraw v 2; flip v/state 10   # Both are stuck.
    sample withdraw v 1 & sleep 0.2; log trial,1000001,2,late | sample ingest v -; wait
    sample withdraw v 2

- Right: the ingest is refused, as it is if it starts before or after `withdraw v 1`. README.md says "Other
  feeds, logs and withdrawals are refused too". Sent again at the end, its trial would count as `refused`.
- Seen: it exits with 0, and samples a new trial of participant 2, whose withdrawal is stuck. The last line erases
  that trial, but leaves `refused 0`. A live ingest that's restarted whenever it fails could meet this.

**4. A command that can't print its counts exits with 101.**

    new z; sample withdraw z 1 > /dev/full

- Right: exit 1 and a `sample:` message, as from `export z > /dev/full`. README.md allows only 0, 1 and 2.
- Seen: "The program couldn't write its standard output", and 101, also from `feed`, `ingest` and `status`. The
  work was saved. It would happen to a job whose output goes to a file on a full disk.

### For the owner to decide

Each of these was seen, and is either a named gap or not ruled out. The earlier review has others.

- **A withdrawal that meets a bad sector or a full disk doesn't stop exports,** though one flipped bit does.
  `withdraw` exits with 1, and the next export has those trials.
- **Restoring a whole backup undoes later withdrawals,** and nothing in the folder says whose they were. README.md
  says to repeat them, but one that was made with `withdraw` is in no log.
- **A kill can change the sample.** Kill a resent log just after its stuck withdrawal, with a `withdraw` stuck
  behind it. The `withdraw` then has to go first, and the export is bug 2's. NOTES.md allows this, but SPEC.md doesn't.
- **`cat day1.csv day2.csv | sample ingest s -` stops at the second header,** with "the event isn't trial or
  withdrawal". The second day's withdrawals aren't applied, and exports go on.
- **A copy made with hard links (`cp -al`) isn't a backup.** One withdrawal in the copy left the original refused
  as damaged.
- **A first-version folder exports its skewed sample without warning.** In one, the mean participant number was
  about 4,800, against about 52,000 in a fair one.

One small thing: if a log begins with a withdrawal that succeeds, and a later one is stuck after part of it was
saved, `export` names both participants as stuck.

### Tried, with nothing else found

- About 5,600 runs with a kill, EIO, ENOSPC or EINTR at one real system call, at nearly every file operation of `init`,
  `feed`, `ingest`, `withdraw` and both kinds of export. None wrongly succeeded. Each rerun, in a copy of the
  folder, gave the right sample, and left no hidden file or withdrawn data.
- Four older versions, built from the history and killed at each write of an `init` or a feed. This version
  finished their work, with the same sample.
- Kills with journals of 476 MB and 4.8 GB, from a huge `--batch`. Both were recovered exactly.
- Logs from a socket, a reset connection, a terminal, a non-blocking pipe, `<(zcat …)` and a disk whose reads outlast
  the half second. Closed standard streams, a limit on file size, and odd paths and numbers on the command line.
- A live log of 42 million trials, whose memory and open files stayed level. Six ingests of one log at once, beside
  exports to one file. Withdrawals during an ingest into 20 million slots, which got in within a few of its turns.
- 2 million participants whose numbers share their low 40 bits (24 s), and 3 million trials with a withdrawal
  before each (42 s).
- Whether trials a fixed distance apart are sampled or picked together, within a seed and across five. They aren't.

## 2027-01-08, at ab8a9ae

Three bugs. Each needs damage, or a log that's overwritten while in use. None was found in `export --limit`.

### Bugs, worst first

**1. A log that's overwritten during an ingest can save a trial that's in neither log, for good.**

    log() { awk -v from=$1 'BEGIN { print "event,trial,participant,data"
      for (n = from; n < from + 2000000; n++)
        print "trial," n "," int(n/25) ",task=stroop response_ms=512 by=" int(n/25) }'; }
    log 1 > day1.csv; log 2000001 > day2.csv; cp day1.csv today.csv
    sample init z --size 2000000
    sample ingest z today.csv & sleep 0.3; kill -STOP $!; cp day2.csv today.csv; kill -CONT $!; wait
    sample ingest z day1.csv
    sample export z | awk -F, 'NR > 1 && $3 != "task=stroop response_ms=512 by=" $2'

- Right: the last line prints nothing, since README.md says that data is exported unchanged. The first ingest
  may fail, but sending its log again should then give that log's sample (rule 1 in NOTES.md).
- Seen: `328246,13129,task=stroop response_ms=512 broop response_ms=512 by=92431`. Participant 13129's trial has
  participant 92431's data, where 92431's withdrawal wouldn't reach it. The first ingest exited with 1, but
  blamed a gap on the line after. The second exited with 0, and skipped the bad trial as a repeat.
- It depends on timing: 3 runs of 6 as above (sleeping 0.3 to 0.8 s), and 1 of 8 without the two `kill`s.

**2. Another feed gets past a feed's stuck withdrawal, and the advice that `export` gives then never works.**

    sample init s --size 100 --seed 7; sample feed s --until 50 --active 1
    # Flip a bit of byte 7300 of s/sample.pages.
    sample feed s --until 100 --active 1 --withdraw-every 60   # exit 1: participant 2 is stuck after trial 59
    sample feed s --until 100 --active 1
    # Flip it back.
    sample feed s --until 100 --active 1 --withdraw-every 60
    sample export s

- Right: the feed without `--withdraw-every` doesn't get beyond trial 59. README.md says "Other feeds, logs and
  withdrawals are refused too", and that after the repair and the rerun the sample is what it would have been,
  which here has `withdrawals 1` and `unpaired 0`. (NOTES.md lets a rerun with other options give another
  sample, but doesn't say that it may pass a stuck withdrawal.)
- Seen: that feed exits with 0 at `arrivals 100`. The rerun exits with 0 and `withdrawals 0`, and `export` still
  says to "run again the feed with participant 2's withdrawal after trial 59". `withdraw s 2` frees the folder,
  but with `unpaired 25` and a different export.

**3. `status` fails while a withdrawal is stuck, if part of that withdrawal was saved.**

    sample init p --size 5
    printf 'event,trial,participant,data\ntrial,1,1,a\ntrial,2,1,b\n' | sample ingest p -
    # Flip a bit of byte 4100 of p/sample.pages.
    printf 'event,trial,participant,data\nwithdrawal,,1,\n' | sample ingest p - --batch 1   # exit 1
    sample status p

- Right: the counts, as without `--batch 1`. NOTES.md says "`status` and `init` aren't refused on account of a
  stuck withdrawal."
- Seen: exit 1, with "row 0 doesn't match its checksum, so participant 1's withdrawal is stuck". A plain
  `withdraw` of someone with 300,000 sampled trials leads to the same.

### For the owner to decide

Each of these was seen, and is either a named gap or not ruled out.

- **An old page brings withdrawn trials back.** After a withdrawal, copy one page of slots from an earlier backup
  into `sample.pages`, as someone might to "put the damaged bytes right". `export` prints the withdrawn trial and
  exits with 0. So does `--limit`, if the hole had been filled. `withdraw` says "already withdrawn", and leaves it.
- **A withdrawal that ingest has read can be lost without a word about it.** Send `withdrawal,,1,` and then a trial
  that meets damage, or stop a live ingest with SIGTERM within half a second of the row. The next export has
  participant 1's trials. (So it does if the withdrawal is after a bad row, which the last ticket settled.)
- **A live ingest follows a renamed folder.** After `mv trials old; cp -r old trials`, its withdrawals go to `old`,
  and `export trials` still has those trials.
- **`export a --out b/state` ruins sample b,** and exits with 0. Only the exported sample's own folder is protected.
- **`kill -9` of `export --out` leaves trials in a hidden file,** which no withdrawal reaches.
- **Another experiment's log is accepted.** Its early trials are skipped as repeats, and the rest join the sample.
- **A mistyped withdrawal is final** by the time that the warning says "check the number".
- **Quick checks keep seeing the same trials.** With 100,000 slots, `--limit 200` after 1 million arrivals and
  after 1.1 million had 182 trials in common. Each pick is fair, but there's no way to ask for a fresh one.
- **Data such as `=1+1` is exported as it is,** and the ticket's checks open exports in a spreadsheet.

Two small things: `--limit 72057594037927937` is rightly refused, but with "must be at least 1", and
`--out >(cat)` fails with "access is denied".

### Tried, with nothing found

- 3,000 logs against a separate parser, for their data, exit code and line number. They had quotes, CRs, NULs,
  byte-order marks, rows inside data, rows near 1,000 bytes, and stray or missing bytes.
- 600 histories with 688 real kills, extreme seeds and participants, and many batch sizes. Each gave the unkilled
  sample, with no withdrawn data in any file. Limits of 1, 2, half, and around the sample's count gave that many
  of its rows in order, the same with `--out` and from a second folder, and changed no file.
- The fairness of `--limit`: every pair of trials after withdrawals, over 4,500 seeds, and 100,000 of 3 million.
- 5,200 damaged bytes before a feed or an ingest and some withdrawals, then repair and reruns. None panicked or
  stayed stuck, and nothing was exported after a failed `withdraw`. A `sample.pages` cut short is refused by
  `export`, though not by `status` or a feed.
- Logs that grow, are cut short or are renamed while read, a pipe that's idle for five minutes in mid-row, an
  ingest that's stopped and resumed, exports piped into ingest, and `--out` through links, to devices and under `nohup`.
- 6 million trials into 3 million slots (15 s), 3 million random participants (23 s), and withdrawing someone
  who has a million slots (3 s).
