# Reviews

## 2027-01-09, at c7506c3

One bug, which needs a copy to turn up at a branch where it wasn't expected. A policy is written as
(loan, late, transfer, pickup) days, and the first policy is (21, 7, 3, 7).

### What was tried
- The built server, over HTTP: odd names, titles, dates, cursors and `days`; strangers and readers on
  the extension route; eight extensions at once, with one key and with none; a retry after `kill -9`.
- Titles that fill every quota, under policies from (1, 0, 1, 0) to 365 of each, and with clubs short.
  A change of policy with 5,000 reserved titles. Nothing took a second.
- 120,000 random seasons of 70 days on a title's own methods, with up to 12 copies, 8 clubs and 4
  branches, early vans, and tasks done in any order. In the orderly half no club went short. The other
  half had losses, delays, new policies and copies at the wrong branch. Nothing panicked or hung, tasks
  always ran out, and every offer that stood could be collected.
- The cases below: the first and the last on the built server, and those that span days on the real
  server with the tests' clock.

### Bug: a check-in can send a reader the copy that a confirmed club needs
All on day 0, with the policy (21, 0, 3, 2):
1. Copies a and b are at south. The Owls have one copy confirmed at south for days 0 to 20, and the
   Larks one at north for day 5 alone.
2. Ann joins at south with `min_days` 1. A check-in of b at south sets it aside for her, due on day 2.
   A check-in of a there says "hold", for the Owls.
3. Bo joins at west.
4. Copy a turns up at north, and is checked in there.

**The right answer** is "hold", for the Larks. Only b can now reach the Owls, so they get it from Ann,
as NOTES.md says. That leaves only a for the Larks, and it's at their branch. Both clubs are then
served, as the plan shows if step 3 is left out.

**The program** says "ship", to west for Bo, arriving on day 3. The very next plan has b taken back for
the Owls, a on its way to Bo, and the Larks with `short` 1. From west it can't reach them in time.

With the first policy, I only saw a reply that's wrong at once. The Owls are at south for days 0 to 35
and the Larks at north for days 38 to 45. On day 0, b is set aside for Ann at south, and Bo then joins
at north. On day 5, a is checked in at north. It says "lend", for Bo, with `collect_by` day 12, but the
next plan has no offer for anyone. Checking it in again gives it to Ann, until day 7. The first reply
should name a reader and a date that still stand when it's sent.

### For the owner to decide
NOTES.md names each of these, and each can hurt someone. The worst is first. All use the first policy.
1. **A reader can lose their place before the date that they were shown.** A copy is shipped to Ann on
   day 0, and her offer shows `collect_by` day 10. The van comes on day 1, which makes it day 8, and
   nothing tells her. On day 9 she's off the list, and the copy goes to Bo. If the van is on time but
   `pickup_days` became 2 meanwhile, she's off on day 6. The desk can't help while the copy is on its
   way. The ticket's "last day that I've been given to collect" reads as day 10, so I'd mend this.
2. **A reader can give themselves more time,** despite rule 12. On her last day, Ann joins again at
   south, and the next morning at north. The check-in there sets the copy aside for her again, until
   day 15, then 23, then 31, while Bo waits.
3. **A later club can go short because of a loan.** North has a, b is on loan until day 21, and south
   has c. One-copy clubs are at north for days 0 to 40 and 35 to 50. On day 5, a is lost and c is lent.
   On day 6, b comes back to north and is held for the first club, so the second is short.
4. **Expected dates ignore more time.** On day 0, Ann is given until day 21. Bo is still told to expect
   the copy on day 21. If she comes on her last day, it isn't due until day 42.
5. **A short offer can't be extended even when no club needs the copy.** Ann (`min_days` 14) has one
   until day 6, due on day 20. The club cancels and she lowers that to 7. One more day still gets
   `too_few_days`.
6. **A club's loan that was scanned by mistake can't be undone.** Checking the copy in again says
   "lend", and the club then gets `all_collected`, with no copy.
7. **One person can tie up a title.** Signing up 500 accounts took two seconds. They filled a waiting
   list, which refused a real reader and stopped a renewal. A leader reserved the only copy for 1,100
   days, which stopped its loans.

## 2027-01-09, second review, at be7968c

One more bug, which needs a copy to be lost or late. The first review's findings weren't tried again.
Every case here uses the first policy, and each club wants one copy at north.

### What was tried
- 750,000 short, crowded seasons on a title's own methods, with losses, early vans, cancellations and
  new policies. Each then ran on with nothing going wrong, and clubs that collect at once or on their
  last day, to compare what each club got with what its plan had shown. If no club was short, late or
  waiting for a van, every club got its copies. Nothing panicked, and tasks always ran out.
- Data saved by four earlier releases (ca079ab, de06e12, 4cc977e and 250199c), opened by this one. The
  plans were unchanged, and old sessions, searches and extensions worked.
- A journal cut in half, and a second server on the same data through a link. Both refuse to start.
  A restart in a time zone that puts the date back a day.
- Paging through equal and very long titles, and a branch's tasks among 8,000 reserved titles (12 ms).
- Names that need escaping in a path, a key reused for another request or by another member, a retry
  after losing a role, and two managers demoting each other at once. Only one of them ever succeeds.
- The cases below, on the real server with the tests' clock. The bug was also seen on the built server,
  with first days one day apart, by restarting it in a later time zone.

### Bug: a club loses the copy that's held for it to a club that starts later
It happens on the later club's first day, if that club was confirmed first and is at the same branch.

**With a lost copy:**
1. Copies a and b are at north. On day 0 the Larks reserve days 12 to 40, and then the Owls days 10
   to 40. The Owls can collect until day 17.
2. Copy b is removed. Up to day 11, a is held for the Owls, who show `short` 0. The Larks show 1.
3. On day 12 the Owls come, and the desk sends a club loan of a.

**The right answer** is 201. NOTES.md says "If a copy is lost or very late, the club that starts last
goes short", and by rule 8 the Owls can collect until day 17. Nothing has happened since day 0.

**The program** says 409 `club_would_be_short`. Overnight the Owls have become `short` 1 and the Larks
0, so each leader was told the opposite for 12 days. The Owls are still refused on day 17, and the
Larks get the copy.

**With an overdue copy,** a club gets nothing although there's a copy for each:
1. Copy a is at north, and b is lent on day 0. The Larks reserve days 38 to 60, and then the Owls days
   31 to 60. The Owls can collect until day 38, and the Larks until day 45.
2. On day 37, b is returned at south and shipped for the Larks, who show `late` 1. The Owls show
   `at_the_branch` 1 and `short` 0.
3. On day 38 the Owls come for a.

**The right answer** is 201, with b for the Larks on day 40. That's what happens if the two clubs
reserve in the other order. **The program** says 409 `club_would_be_short`, and lends a to the Larks.
On day 40, b arrives and goes to the open shelf.

### For the owner to decide
NOTES.md allows each of these, or says nothing of it. The worst is first.
1. **Of two late clubs, one can get nothing when both could be served.** The Owls have days 6 to 30,
   and then the Larks reserve days 7 to 8. North's two copies are lost on days 5 and 6, and south ships
   one on each of those days. Both clubs show `late` 1 and `short` 0, and the first van's copy is
   marked for the Larks. When it comes on day 8, the Larks are refused it and the Owls get it. The
   second comes on day 9, in time for the Owls but not the Larks, and goes to the open shelf.
2. **A check-in by mistake costs a reader their loan and their place.** Ann collects her copy, and the
   desk scans it in again. It's set aside for Bo, lending it to her again gets `set_aside`, and she's
   no longer on the list. Staff can only add her at the back.
3. **A van that's one day late undoes an extension.** A club starts on day 30. Ann has a until day 14,
   by an extension, and b is due at north for the club on day 3. When b is checked in on day 4, she has
   lost a, and is offered b until day 11. Nothing tells her or the desk that her date has moved.
4. **A `min_days` that was set yesterday is cleared.** A club starts on day 30, and Ann (`min_days` 7)
   has a short offer until day 7. That day she can't come, and lowers it to 3. On day 8 she has none,
   the copy is held although a 12-day loan fits, and she's expected on day 40.
5. **A club that got nothing shows `short` 0** once its last day to collect is over, as the Owls do on
   day 40 of the overdue case. Its reservation then looks like that of a club that never came.
