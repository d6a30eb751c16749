# Notes

## Open questions
- **May a participant come back after withdrawing?** The spec doesn't say. A withdrawal is final here,
  since that is the safer reading: a trial that arrives late from such a participant is refused. So the
  participant's number is kept for good, with none of their trials. Someone who consents again needs a
  new number.
- **Should a withdrawal reach exports that were made before it?** It doesn't. Whoever keeps an old
  export or a backup has to replace it.

## Rules that must always hold
1. The same seed and events give the same sample, however often the process is killed.
2. A withdrawn trial never appears in an export.
3. Each arrival is considered exactly once.
4. The sample never exceeds its size.
5. The sample is fair: any two sets of equally many remaining trials are equally likely to be it.
6. What a command reported as done survives a kill or a power cut.
7. Memory doesn't grow with the sample, or with the number of trials or participants.
