# Notes

## Open questions
- **What does a passage follow when the previous station didn't see the pig?** Here it follows the
  last passage that was accepted, so one dead sensor doesn't lose the rest of the line.
- **Which step is the pig, when several would do?** Here it's the earliest that fits, and the choice
  is never revisited. The first passage has nothing to follow, so it's the earliest step at the
  nearest station that has one. If that was really a pump starting, later stations may be reported
  unseen, and the operator has to make a new run from a trimmed log.
- **Is a rise of exactly the threshold a step?** SPEC.md says both "exceed" and "by at least". Here
  it is one.
- **Is a sample in the window after it?** Here it is, so a passage has the time of the first raised
  sample.
- **Whose is the control room?** Here there is one for the whole service, which sees every
  operator's runs and can change none of them. Operators see only their own.

## Rules that must always hold
1. A pig never goes backward: accepted passages increase strictly in both distance and time.
2. The speed between two consecutive passages is within the bounds that I declared for the run.
3. A step is reported only where the mean after it is at least my threshold above the mean before
   it, and the rise holds for the number of samples that I set.
4. Each of my stations is in the report exactly once, with one passage or as unseen.
5. A run that I started gets its report even if the server restarts, and the report never changes.
6. Another operator's backlog doesn't hold up my run.
7. No other operator can see or change my runs.
