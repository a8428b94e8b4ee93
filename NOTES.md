# Notes

README.md explains the terms that are used here.

## Rules that must always hold
1. No renewal, loan (full or short) or new reservation leaves my confirmed club short.
2. No copy is held idle while a full loan, or a shorter one that a waiting reader accepts at their
   branch, would still fit with its margin.
3. A copy serves one reservation at a time.
4. While I have no offer, a copy only goes to someone behind me if it couldn't give me a loan that I
   accept. Everyone accepts a full loan.
5. What the desk has been told is recorded stays recorded, and is recorded once.
6. Only I and the staff can see or change what I borrow, wait for and reserve.
7. My own place in line never stops my renewal, and my renewal never takes another reader's turn.
8. My club can collect until the day that it was told.
9. If no copy is lost, returns and vans keep within their days, the policy stays the same, and each
   branch clears its tasks once a day at any hour, my confirmed club has all of its copies on its
   first day.
10. A short loan never gives me fewer days than I'd asked for when it was offered.
11. I don't lose my place in line before every `collect_by` that I've been shown is over.
12. Only staff can give a reader more time, though setting `min_days` again can get them another short
    offer.
13. While my club can collect, it's never refused a copy at its branch for the sake of a club there that
    starts later.
14. After a check-in, the plan never shows my club shorter than if that copy had stayed at the desk,
    and still has any offer that the reply named.

## Other rules
Days:
- A transfer is equally long between any two branches, and every calendar day counts.
- A loan's margin always includes a transfer, because a borrower may return a copy at any branch. A
  club has one late day even if the policy has none, since its copies may wait for it until then.
- A copy that's later than its late days, or than its transfer, isn't counted on until it's checked in.
- Expected dates suppose that everyone is punctual, that readers collect on the first day they can, and
  that nobody else joins, renews or reserves. An overdue copy is expected on the last of its late days.
  A reader has no date if no copy can be counted on.

Clubs:
- A reservation is confirmed or refused at once. A refusal says how many copies could be gathered.
- A club can collect from its first day until the pickup days, or its last day, are over. Copies that
  it leaves go back into circulation. It can't renew, and its reservation is removed after its last day.
- A club isn't tied to particular copies. After a copy's `last_loan_day`, it still gets a full loan
  if another can take its place. If nobody is waiting, it's shipped to the club's branch meanwhile.
- A copy that's checked in again still counts as collected, so a club that was handed a damaged one
  needs a new reservation to replace it.

Who goes short:
- Removing a copy or changing the policy is never refused, even if it leaves a club short. A
  confirmed club keeps its last day to collect, and the policy's other numbers apply to it at once.
- The club that starts last goes short, even once both have started. On a tie, it's the one that was
  confirmed last. A copy whose van is due at a branch today counts as there, so a later club may
  collect first if that leaves enough for an earlier one.
- While a short club can collect, it gets any copy that's handed in, and those that were set aside for
  readers. Its copy only shows as `late` once it can be there within one transfer.
- The readers who joined last give their copies up first, and keep their places. If a check-in is what
  shows the need, that happens first, so one of them may get the copy in hand.
- While one club is short, no spare is held for a later one: a copy is lent, or its offer is extended,
  if the loan fits. So rarely the later club then lacks that copy. Rule 2 outranks rule 1 there.
- A new reservation that starts during a short or late club's dates has to leave it the copies it
  lacks. At another branch, it also can't count on a copy that could be shipped there late and not be
  needed, unless there'd be time to ship it on.

A club's last day to ship, which is one transfer before its first day or its last day to collect:
- Every branch with a copy to spare is told to ship it, until enough are on their way. A branch keeps
  any that its own clubs need.
- Until then the club isn't late or short, and no offer is taken back for it, even as its copy arrives.
  A reader can collect a copy that's set aside for them, but no other is lent from a shelf.
- A renewal or a reservation that costs the club nothing is granted. A reservation does cost it if it
  takes a copy that its branch would have to ship, were every other branch's van gone.

The waiting list:
- A copy is only set aside at a check-in. Until each waiting reader has one, nobody behind them may
  have a full loan, even from the open shelf. A copy that has to travel may arrive after a later
  reader's.
- If the first reader is at another branch, and a full loan only fits without the transfer, they're
  offered the copy where it is.
- A copy goes to the first reader whom it suits, even if their own branch has one too, or that makes
  two copies cross. So if another branch does its tasks first, readers can get theirs a transfer later
  than expected.
- Joining a list again replaces the reader's branch and `min_days`, and keeps their place. A copy
  that's already waiting for them stays where it is, with its dates, until that offer ends.
- While a copy is waiting or on its way for a reader, their request for any branch but their entry's
  gets `set_aside`, even if it's the one where the copy is, and changes nothing. Staff can change
  their own branch.

Renewals:
- A renewal is refused while another reader, ahead or behind, waits with no copy set aside. A reader
  who renews keeps their own place.
- A renewal is a full loan from today, and never shortens one. There's no limit on how many, and an
  overdue loan can be renewed. But no loan can if handing the copy in today, at a short club's own
  branch, would help that club.

Short loans:
- If a full loan doesn't fit, the copy is offered to the first reader with none set aside who'd have
  their `min_days` from the day that it's at their own branch, and only at that branch. If it suits
  nobody, it goes to the club. A reader with no `min_days` takes only full loans.
- The loan is due on the latest date that fits, with a full loan's margin and count of vans. It's lent
  until that `due`, whichever day it's collected, even if the club has canceled or the policy has changed.
- The desk's `min_days` only matters if the copy isn't set aside and a full loan doesn't fit. The one
  on the reader's entry isn't used in its place. Any other copy that's set aside for this reader counts
  as free. Too few days get `club_would_be_short`. After that, it gets `readers_ahead` only if a
  check-in would offer the copy to someone ahead.
- A branch's tasks list one copy, even a held one, for each reader who'd get a short offer, and not
  every copy that could be offered. They don't run out while a check-in there would make one.

How long an offer lasts:
- A reader's last day is the latest `collect_by` that any offer has shown since they took their place,
  even one that was extended, has ended or was saved by an earlier release.
- Each new offer lasts for the pickup days, or until the reader's last day if that's later. It's cut
  short only enough for a full loan to fit, or for a short loan to leave their `min_days`.
- An offer is decided again when its copy arrives, by the branch and `min_days` that each reader has
  then. Checking it in again where it's waiting changes nothing.
- An offer ends early if its van is late, its copy is removed or checked in at another branch, or it's
  taken back for a club. It then stays ended, even if the club no longer needs the copy.
- The desk can extend an offer any number of times while the copy is waiting at a branch, and gives all
  of the days or none. It gets `club_would_be_short` if a full loan from the new date would leave any
  club shorter.
- A short offer that's extended keeps its `due`. It gets `too_few_days` if the new date wouldn't leave
  the `min_days` that its reader had when it was offered, whatever they've set since. So does any short
  offer that an earlier release made, since that number wasn't saved.

What a missed offer costs:
- A miss only costs something if the copy waited at the branch that the reader had chosen, and that's
  still theirs. Nothing is sent to tell them of an offer.
- Missing a full loan costs their place, unless the offer was cut short. Missing a short loan never
  does. If that offer had all of the pickup days, it clears their `min_days`, even one that they've set
  since, and even before their last day.
- An extension never changes what a miss costs, however long the copy has waited.

Members and the catalog:
- A search by the start of a title ignores case, but not accents.
- Any member sees how many readers are waiting. An expected date or a refusal can also show that
  copies are out or reserved, and until when, but never who has them.
- A name may be an email address, but nothing checks whose it is. Staff should trust it no more than
  any other name.
- No history of loans is kept, and accounts can't be deleted. A manager can't change their own role.

Quotas:
- A title has at most 300 copies, 24 reservations and 500 waiting readers.
- A reservation is for at most 50 copies, and ends within 1,100 days. A reader can wait for 200 titles.
- Only the quotas limit what one member ties up. A leader can reserve every copy for three years. And
  since anyone may join, a stranger's accounts can fill a waiting list and stop its renewals.
