# Notes

## Open questions
1. Should a withdrawal that's lost in another way stop exports too? Today only one that itself meets damage
   does. One that fails on a disk error, even a read, exits with 1 and may change nothing. So does a feed in
   which a *trial* meets damage, and the withdrawals in its unsaved batch are lost, as after a kill.

## Rules that must always hold
1. The same seed and commands give the same sample, whatever the batch and however often the process is
   killed.
2. A withdrawn trial never appears in an export that's made after the withdrawal, and no export is made
   while a withdrawal is stuck on damage.
3. Each arrival is considered exactly once.
4. The sample never exceeds its size.
5. What's exported after a feed is a fair sample of the remaining trials that were fed: any two sets of
   equally many are equally likely to be it. For any seed and options, a trial's chance doesn't depend on
   whose it is, on its data, or on who else withdrew.
6. What a command reported as done survives a kill or a power cut.
7. Memory doesn't grow with the sample, or with the number of trials or participants.
8. A withdrawal is final. A trial that arrives later from that participant is refused, so their number
   is kept for good, with none of their trials. Someone who consents again needs a new number.
9. A withdrawal doesn't reach exports that were made before it. Whoever keeps an old export or a backup
   has to replace it. An export is the whole sample at one moment, and counts as made then, however much
   later it's read.
10. No command waits for whoever reads an export.

## Other rules
- Withdrawing twice changes nothing. A participant who has no trials yet may withdraw. A mistyped number
  that belongs to someone with trials isn't noticed.
- A `withdraw` that's run again after a kill or damage says "already withdrawn" if the first had saved any
  of its work. The rest has been finished by then.
- The made-up platform may pick someone who has withdrawn already, so `withdrawals` can be fewer than
  `--withdraw-every` suggests.
- `--active` and `--withdraw-every` decide the events and aren't saved, so a feed that's run again needs
  the same ones. With others it goes on, without warning, to another sample. `--batch` never changes the
  sample.
- A feed that's killed keeps each batch that it had committed, so it loses no more than the last.
- A feed whose `--until` has been reached already does nothing, and succeeds.
- `init` with the same size and seed leaves an existing sample as it is. With others it fails, as it
  does if the folder has a sample's files but has lost its `state`, or has other data under their
  names.
- Commands on one folder take turns, so a withdrawal waits for a feed, or for an export to read the
  sample. Any of them may have to finish a commit, so all of them need to be able to write there.
- A command keeps to the folder that DIR named when it started, even if that's renamed meanwhile. The
  files in it can't be symbolic links.
- `status` and `init` aren't refused on account of a stuck withdrawal.
- An export is in the order of the slots. One that meets damage prints nothing, and exits with 1.
  `--out` can't be inside the sample's folder.
- Erasing means overwriting in the files. What the file system keeps in freed blocks is out of reach.
- To back up or restore, copy a whole folder while no command is running. A file that's copied in during a
  command is usually refused, but one from the last commit may pass with part of the next missing.
