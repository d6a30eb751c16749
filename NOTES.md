# Notes

## Open questions
- **May a participant come back after withdrawing?** The spec doesn't say. A withdrawal is final here,
  since that is the safer reading: a trial that arrives late from such a participant is refused. So the
  participant's number is kept for good, with none of their trials. Someone who consents again needs a
  new number.
- **Should a withdrawal reach exports that were made before it?** It doesn't. Whoever keeps an old
  export or a backup has to replace it.

## Rules that must always hold
1. The same seed and events give the same sample, however often the process is killed.
2. A withdrawn trial never appears in an export.
3. Each arrival is considered exactly once.
4. The sample never exceeds its size.
5. The sample is fair: any two sets of equally many remaining trials are equally likely to be it.
6. What a command reported as done survives a kill or a power cut.
7. Memory doesn't grow with the sample, or with the number of trials or participants.

## Other rules
- Withdrawing twice changes nothing. A participant who has no trials yet may withdraw, so a mistyped
  number isn't noticed.
- The made-up platform may pick someone who has withdrawn already, so `withdrawals` can be fewer than
  `--withdraw-every` suggests.
- `--active` and `--withdraw-every` decide the events and aren't saved, so a feed that's run again needs
  the same ones. `--batch` never changes the sample.
- A feed whose `--until` has been reached already does nothing, and succeeds.
- `init` with the same size and seed leaves an existing sample as it is. With others it fails, as it
  does if the folder has a sample's files but has lost its `state`.
- Commands on one folder take turns, so a withdrawal waits for a feed or an export that's running. Any
  of them may have to finish a commit, so all of them need to be able to write there.
- An export is in the order of the slots. One that's printed can stop partway if it meets damage, and
  then exits with 1. `--out` can't be inside the sample's folder.
- Erasing means overwriting in the files. What the file system keeps in freed blocks is out of reach.
- Copy a whole folder, while no command is running, to back it up.
