# Notes

## Open questions
- A club that's confirmed while an earlier one is short can count on a copy that's on a van, if that's
  due too late for the short club. If the van is early, the short club gets the copy, and the new one
  can be late or short. Should that reservation be refused, or a spare be shipped for it?
- An offer that was cut short of its reader's last day can't cost their place, even if the desk then
  extends it past that day, since an extension doesn't change what a miss costs. Should it?

## Rules that must always hold
1. No renewal, loan or new reservation leaves my confirmed club short.
2. No copy is held idle while a full loan, or a shorter one that a waiting reader accepts at their
   branch, would still fit with its margin.
3. A copy serves one reservation at a time.
4. While I have no offer, a copy only goes to someone behind me if it couldn't give me a loan that I
   accept. Everyone accepts a full loan.
5. What the desk has been told is recorded stays recorded, and is recorded once.
6. Only I and the staff can see or change what I borrow, wait for and reserve.
7. My own place in line never stops my renewal, and my renewal never takes another reader's turn.
8. My club can collect until the day that it was told.
9. If no copy is lost, returns and vans keep within their days, the policy stays the same, and each
   branch clears its tasks once a day at any hour, my confirmed club has all of its copies on its
   first day.
10. A short loan never leaves a confirmed club short, and never gives me fewer days than I'd asked
    for when it was offered.
11. I don't lose my place in line before every `collect_by` that I've been shown is over.
12. Only staff can give a reader more time, though setting `min_days` again can get them another short
    offer.
13. While my club can collect, it's never refused a copy at its branch for the sake of a club there that
    starts later.
14. After a check-in, the plan never shows my club shorter than if that copy had stayed at the desk,
    and still has any offer that the reply named.

## Other rules
Days:
- A transfer is equally long between any two branches, and every calendar day counts.
- A loan's margin is the days that a return may be late, plus the days of one transfer. The transfer
  always counts, because a borrower may return a copy at any branch.

Clubs:
- A reservation is confirmed or refused at once. A refusal says how many copies could be gathered.
  While a club is short or late, one that starts during its dates has to leave it the copies it lacks.
  At another branch, it also can't count on a copy that could be shipped there late and not be needed,
  unless there'd be time to ship it on.
- A club can collect from its first day until the pickup days, or its last day, are over. Copies that
  it leaves go back into circulation. It can't renew, and its reservation is removed after its last day.
- A club has one late day even if the policy has none, since its copies may wait for it until then.
- A club isn't tied to particular copies. After a copy's `last_loan_day`, it still gets a full loan
  if another can take its place. If nobody is waiting, it's shipped to the club's branch meanwhile.
- A copy that's later than its late days, or than its transfer, isn't counted on until it's checked in.
- If a copy is lost or very late, the club that starts last goes short, even once both have started.
  On a tie, it's the one that was confirmed last. A copy whose van is due at a branch today counts as
  there, so a later club may collect first if that leaves enough for an earlier one.
- While one club is short, no spare is held for a later one: a copy is lent if a loan fits. The short
  club gets any copy that's handed in while it can collect, so rarely the later club then lacks the one
  that was lent. Rule 2 outranks rules 1 and 10 there.
- A club that's short gets copies late if it can still collect them, and then it also gets copies that
  were set aside for readers. The readers who joined last give theirs up first, and keep their places.
  If a check-in is what shows the need, that happens first, so one of them may get the copy in hand.
- Removing a copy or changing the policy is never refused, even if it leaves a club short. A
  confirmed club keeps its last day to collect, and the policy's other numbers apply to it at once.
- A club's copy only shows as `late` once it can be there within one transfer. Until then it's `short`.
- The desk can't undo a club's loan. A copy that's checked in again still counts as collected, so a
  club that was handed a damaged one needs a new reservation to replace it.

A club's last day to ship, which is one transfer before its first day or its last day to collect:
- Every branch with a copy to spare is told to ship it, until enough are on their way. A branch keeps
  any that its own clubs need.
- Until then the club isn't late or short, and no offer is taken back for it, even as its copy arrives.
  A reader can collect a copy that's set aside for them, but no other is lent from a shelf.
- A renewal or a reservation that costs the club nothing is granted. A reservation does cost it if it
  takes a copy that its branch would have to ship, were every other branch's van gone.

Readers:
- A copy is only set aside at a check-in. Until each waiting reader has one, nobody behind them may
  have a full loan, even from the open shelf. A copy that has to travel may arrive after a later
  reader's.
- If the first reader is at another branch, and a full loan only fits without the transfer, they're
  offered the copy where it is.
- A copy goes to the first reader even if that makes two copies cross. If the second reader's branch
  does its tasks first, both readers get theirs a transfer later than expected.
- A reader's last day is the latest `collect_by` that any offer has shown since they took their place.
  An offer that an earlier release saved counts with the date that it had.
- Each new offer, even one that's decided again as its copy arrives, lasts for the pickup days, or until
  the reader's last day if that's later. It's cut short only enough for a full loan to fit.
- A reader loses their place only by missing a full loan that waited at their own branch, and wasn't cut
  short. Nothing is sent to tell them of an offer.
- Joining a list again replaces the reader's branch and `min_days`, and keeps their place. A copy
  that's already waiting for them stays where it is, with its dates, until that offer ends.
- While a copy is waiting or on its way for a reader, only staff can change their branch, and staff can
  change their own. The reader's request for any branch but their entry's gets `set_aside`, even if
  it's the one where the copy is, and changes nothing.
- A renewal is refused while another reader, ahead or behind, waits with no copy set aside. A reader
  who renews keeps their own place.
- A renewal is a full loan from today, and never shortens one. There's no limit on how many, and an
  overdue loan can be renewed. But no loan can if handing the copy in today, at a short club's own
  branch, would help that club.
- Expected dates suppose that everyone is punctual, and that nobody else joins, renews or reserves. An
  overdue copy is expected on the last of its late days. A reader has no date if no copy can be counted on.
- A search by the start of a title ignores case, but not accents.
- Any member sees how many readers are waiting. An expected date or a refusal can also show that
  copies are out or reserved, and until when, but never who has them.
- A name may be an email address, but nothing checks whose it is. Staff should trust it no more than
  any other name.
- No history of loans is kept, and accounts can't be deleted. A manager can't change their own role.

Short loans:
- A reader's `min_days`, from 1 to 365, is the fewest days that they accept. With none, they take only
  full loans. It makes no difference to a check-in at which a full loan fits.
- Otherwise the loan is due on the latest date that fits, with a full loan's margin and count of vans.
  The copy is offered to the first reader with none set aside who'd have their `min_days` from the day
  that it's at their own branch, and only at that branch. If it suits nobody, it goes to the club.
- A short offer lasts as long as any other, but is cut short enough to leave the reader's `min_days`.
  It counts as a copy set aside, and is taken back for a club as any offer is.
- It's decided again when its copy arrives, by the branch and `min_days` that each reader has then.
- Missing one costs no place. If it waited all of the pickup days at the branch that's still the
  reader's, their `min_days` is cleared, even one that they've set since, and even before their last
  day.
- It's lent until its `due`, whichever day it's collected, even if the club has canceled or the
  policy has changed.
- The desk's `min_days` only matters if the copy isn't set aside and a full loan doesn't fit. The one
  on the reader's entry isn't used in its place. The loan is due on the latest date that fits, counting
  any other copy that's set aside for this reader as free. Too few days get `club_would_be_short`.
  After that, it gets `readers_ahead` only if a check-in would offer the copy to someone ahead.
- A branch is told to fetch a copy for a short loan, even a held one, and even if the reader's own
  branch has one too. If it does its tasks first, they get theirs a transfer later than expected.
- A branch's tasks list one copy for each reader who'd get a short offer, and not every copy that could
  be offered. They don't run out while a check-in there would make one.

More time to collect:
- The desk can move `collect_by` 1 to 14 days later, any number of times, while the copy is waiting at
  a branch. It gives all of those days or none.
- Missing the new date costs what missing the old one would have, however long the copy has waited.
- It gets `club_would_be_short` if a full loan from the new date would leave any club shorter. As with
  a loan, no spare is held for a later club while one is short.
- A short offer keeps its `due`. It gets `too_few_days` if the new date wouldn't leave the `min_days`
  that its reader had when it was offered, whatever they've set since. So does any short offer that an
  earlier release made, since that number wasn't saved.
- The offer can still be taken back for a club, or end because its copy is removed or checked in at
  another branch. The day that the desk gave still counts toward the reader's last day.
- Expected dates still suppose that the reader collects the copy today.

Quotas:
- A title has at most 300 copies, 24 reservations and 500 waiting readers.
- A reservation is for at most 50 copies, and ends within 1,100 days. A reader can wait for 200 titles.
- Only the quotas limit what one member ties up. A leader can reserve every copy for three years. And
  since anyone may join, a stranger's accounts can fill a waiting list and stop its renewals.
