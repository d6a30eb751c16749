# Notes

## Open questions
None.

## Rules that must always hold
1. The same seed and events give the same sample, whatever the batch, however often the process is
   killed, and however a log is split, resent or paused.
2. A withdrawn trial never appears in an export that's made after the withdrawal, even if some slots come
   from an older backup. No export is made while a withdrawal is stuck on damage.
3. Each arrival is considered exactly once.
4. The sample never exceeds its size.
5. What's exported after a feed or an ingest is a fair sample of the remaining trials: any two sets of
   equally many are equally likely to be it. For any seed and options, a trial's chance doesn't depend on
   whose it is, on its data, or on who else withdrew. That goes for a limited export too, so it's picked at
   random from the whole sample.
6. What a command reported as done survives a kill or a power cut.
7. Memory doesn't grow with the sample or a log, or with the number of trials or participants.
8. A withdrawal is final. A trial that arrives later from that participant is refused, so their number
   is kept for good, with none of their trials. Someone who consents again needs a new number.
9. A withdrawal doesn't reach exports that were made before it. Whoever keeps an old export or a backup
   has to replace it. An export is the whole sample at one moment, or a limited one's part of that, and
   counts as made then, however much later it's read.
10. No command waits for whoever reads an export, or for whoever writes another command's log.
11. No folder ever takes both real and made-up trials.
12. No message quotes a trial's data, and no copy of a log is left on the disk.
13. A limited export has exactly N trials, or all of them if there are fewer. Each is in the whole export at
    that moment, and none comes twice.
14. The same seed, events and N give the same limited export.
15. Making a limited export never changes the sample, its counts or any later export.
16. Nothing gets ahead of a stuck withdrawal, whenever it starts. After repairs, following the advice gives
    the sample that there would have been without damage.
17. Every saved trial was one whole row of a log.

## Other rules
- Withdrawing twice changes nothing. A participant who has no trials yet may withdraw. A mistyped number
  that belongs to someone with trials isn't noticed.
- A `withdraw` that's run again after a kill or damage says "already withdrawn" if the first had saved any
  of its work. The rest has been finished by then.
- The made-up platform may pick someone who has withdrawn already, so `withdrawals` can be fewer than
  `--withdraw-every` suggests.
- `--active` and `--withdraw-every` decide the events and aren't saved, so a feed that's run again needs
  the same ones. With others it goes on, without warning, to another sample, unless its withdrawal is stuck.
  `--batch` never changes the sample.
- A feed that's killed keeps each batch that it had committed, so it loses no more than the last.
- A feed whose `--until` has been reached already does nothing, and succeeds.
- In a log, any cell may be quoted, even in the header, and a number may have leading zeros. A line of
  spaces isn't blank. A quote or a lone CR in an unquoted cell makes a bad row. A row's 1,000 bytes don't
  include its line ending.
- A log's withdrawals that ingest never gets to don't stop exports. That covers those after a bad row or a
  stuck withdrawal, and those in a log that's refused on account of one.
- A log that's an ordinary file is read as far as it went when ingest began. One that's cut short counts as
  changed. A change after ingest has read all of it does no harm, and isn't reported.
- Withdrawals alone don't decide a folder's kind. The wrong command is refused even if it has nothing to
  apply, and an ingest is refused before it waits for any input.
- A withdrawal that's lost to a disk error, or to damage that a trial meets, doesn't stop exports. Damage
  that keeps an ingest from opening the sample is met by the first row that it has yet to apply or skip.
- When a log's withdrawal is stuck, the rows before it are saved. Another ingest may skip repeats, but is
  refused at any event that would get ahead of that withdrawal. Any log that has it in its place counts as
  that log, and goes on to its end or its first bad row, ahead of any `withdraw` that's stuck behind it.
- When a feed's withdrawal is stuck, another feed is refused at the first event that isn't the stuck feed's
  too. It can only go beyond that feed's `--until` if nothing is stuck behind.
- A command that's run again keeps its place in the advice until it has got to its end, even if it's killed
  or meets more damage. But once its own withdrawal is finished, the next `withdraw` isn't refused, since a
  live log may never end. If nothing is stuck behind it, exports go on from then.
- `init` with the same size and seed leaves an existing sample as it is. With others it fails, as it
  does if the folder has a sample's files but has lost its `state`, or has other data under their
  names.
- Commands on one folder take turns, so a withdrawal waits for a feed, or for an export to read the
  sample. Any of them may have to finish a commit, so all of them need to be able to write there.
- A command keeps to the folder that DIR named when it started, even if that's renamed meanwhile. The
  files in it can't be symbolic links.
- `status` and `init` aren't refused on account of a stuck withdrawal.
- An export is in the order of the slots. One that meets damage prints nothing, and exits with 1.
  `--out` can't be inside the sample's folder.
- Once anyone has withdrawn, an export also fails on damage to their row of `participants.pages`. Damage to
  other rows there only stops it in the rare case that it has to look one up.
- A limited export fails on any damage that the whole one would meet, even in a trial that it wouldn't pick.
  It also fails if the slots have more or fewer trials than the counts say.
- Erasing means overwriting in the files. What the file system keeps in freed blocks is out of reach.
- To back up or restore, copy a whole folder while no command is running. A file that's copied in during a
  command is usually refused, but one from the last commit may pass with part of the next missing.
