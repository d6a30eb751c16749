# Notes

## Open questions
None.

## Rules that must always hold
1. The same seed and events give the same sample, and with the same N, the same limited export. That holds
   whatever the batch, however often the process is killed, and however a log is split, resent or paused.
2. A withdrawn trial never appears in an export that's made after the withdrawal, even if some slots come
   from an older backup.
3. Each arrival is considered exactly once.
4. The sample never exceeds its size.
5. An export, whole or limited, is a fair sample of the remaining trials: any two sets of equally many are
   equally likely to be it. For any seed and options, a trial's chance doesn't depend on whose it is, on its
   data, or on who else withdrew.
6. An export is the sample at one moment, however much later it's read, and making one changes neither the
   sample nor any later export. A limited one has exactly N different trials of the whole one, or all of them
   if there are fewer.
7. A withdrawal is final. The participant's number is kept for good, with none of their trials, and any trial
   of theirs that arrives later is refused.
8. While a withdrawal is stuck on damage, no export is made and nothing gets ahead of it. After repairs,
   following the advice of `export` gives the sample that there would have been without damage.
9. What a command reported as done survives a kill or a power cut.
10. Memory doesn't grow with the sample or a log, or with the number of trials or participants.
11. No command waits for whoever reads an export, or for whoever writes another command's log.
12. No folder ever takes both real and made-up trials.
13. Every real trial that's saved was one whole row of a log.
14. No message quotes a trial's data, and no copy of a log is left on the disk.

## Other rules
### Folders
- `init` with the same size and seed leaves an existing sample as it is. With others it fails, as it
  does if the folder has a sample's files but has lost its `state`, or has other data under their
  names.
- Commands on one folder run one at a time, so a withdrawal waits for a feed, or for an export to read the
  sample. Any of them may have to finish a commit, so all of them need to be able to write there.
- A command keeps to the folder that DIR named when it started, even if that's renamed meanwhile. The
  files in it can't be symbolic links.
- Withdrawals alone don't decide whether a folder is real or made-up. The wrong command is refused even if it
  has nothing to apply, and an ingest is refused before it waits for any input.
- To back up or restore, copy a whole folder while no command is running. A file that's copied in during a
  command is usually refused, but one from the last commit may pass with part of the next missing.
- A file from an older backup, another sample or a copy that went its own way is refused. But while a commit is
  pending, one that lacks only that commit is brought up to date. So is one whose stamp is torn but has the mark of
  the commit before, though it could be from a copy that parted just then.

### Withdrawals
- Withdrawing twice changes nothing. A mistyped number that belongs to someone with trials isn't noticed.
  Someone who consents again needs a new number.
- A withdrawal doesn't reach earlier exports or backups, so whoever keeps one has to replace it.
- A `withdraw` that's run again after a kill or damage says "already withdrawn" if the first had saved any
  of its work. The rest has been finished by then.
- Erasing means overwriting in the files. What the file system keeps in freed blocks is out of reach.

### Logs
- Any cell may be quoted, even in the header, and a number may have leading zeros. A line of spaces isn't
  blank. A quote or a lone CR in an unquoted cell makes a bad row. A row's 1,000 bytes don't include its line
  ending.
- A log that's an ordinary file is read as far as it went when ingest began. One that's cut short counts as
  changed. A change after ingest has read all of it does no harm, and isn't reported.
- With each read of 64 KB, ingest checks that read, the 4 KB before it, and the file's first and last 4 KB. After
  a change that misses all of those, the later rows come from the new file. `< FILE` is checked too, unless it's
  partly read already or also open for writing.

### Feeds
- The made-up platform may pick someone who has withdrawn already, so `withdrawals` can be fewer than
  `--withdraw-every` suggests.
- `--active` and `--withdraw-every` decide the events and aren't saved, so a feed that's run again needs
  the same ones. With others it goes on, without warning, to another sample, unless its withdrawal is stuck.
- A feed that's killed keeps each batch that it had committed, so it loses no more than the last.
- A feed whose `--until` has been reached already does nothing, and succeeds.

### Exports
- An export is in the order of the slots. `--out` can't be inside the sample's folder.
- An export that meets damage prints nothing, and exits with 1. That includes damage to the row of
  `participants.pages` of anyone who has withdrawn. Damage to other rows there only stops it in the rare case
  that it has to look one up. A limited export reads every slot, so it fails on the same damage.
- An export's temporary copy is private, and goes however the export ends. A kill just as it's made can leave an
  empty `.export-copy~`, which the next such export removes. Ctrl-C, SIGTERM, SIGHUP and SIGQUIT leave nothing
  beside `--out`.

### Stuck withdrawals
- When a log's withdrawal gets stuck, the rows before it are saved. A withdrawal that's lost to a kill or a disk
  error, or that its log or feed never gets to, doesn't stop exports. Damage that keeps an ingest from opening
  the sample is met by the first row that it has yet to apply or skip.
- Another feed or log may send what comes before a stuck withdrawal. A feed is refused at the first event that
  isn't the stuck feed's too, and only goes beyond that feed's `--until` if nothing is stuck behind. Any log that
  has the withdrawal at the same point counts as the stuck log, and goes on to its end or its first bad row.
- A command that's run again keeps its place in the advice until it gets to its end. But once its own withdrawal
  is finished, it holds up neither the next `withdraw` nor, if nothing is stuck behind it, an export, since a
  live log may never end.
- `init` isn't refused on account of a stuck withdrawal. Nor is `status`, but it fails on the damage if that
  withdrawal was partly saved.
