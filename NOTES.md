# Notes

## Open questions
SPEC.md is a brief. These are the readings that I chose, and that the owner may want to change.

- **What is a loan's margin?** The days that a return may be late, plus the days of one transfer. The
  transfer always counts, because a borrower may return a copy at any branch.
- **May a reader renew while others wait?** No. The spec only names clubs as a reason to refuse, but
  a renewal would take the turn of the next reader in line.
- **Which club goes short if a copy is lost or very late?** The one that starts last, since that
  leaves the most time to find a copy.
- **Is a transfer equally long between any two branches?** Yes, and every calendar day counts.

## Rules that must always hold
1. No renewal, loan or new reservation leaves my confirmed club short.
2. No copy is held idle while a full loan and its margin would still fit.
3. A copy serves one reservation at a time.
4. Nobody who joined the waiting list after me is offered a copy before me.
5. What the desk has been told is recorded stays recorded, and is recorded once.
6. Only I and the staff can see or change what I borrow, wait for and reserve.
