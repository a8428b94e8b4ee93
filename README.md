# Copies for Book Club Night

An HTTP service that gathers a library's copies of one title for a book club's date, and keeps the
ordinary waiting list moving for as long as it can. Club leaders reserve copies, and desk staff
record loans and returns. Each check-in answers **lend**, **hold** or **ship**, and readers' expected
dates follow from it. When a full loan no longer fits before a club, a reader who has said how few
days they'd accept (`min_days`) can be offered a short one. A loan's margin is the days that a return
may be late, plus the days of one transfer. [NOTES.md](NOTES.md) has the rules in detail.

## Running it

    stet build
    MANAGER_NAME=boss MANAGER_PASSWORD='a long password' TIME_ZONE=Europe/London tmp/main

It listens on `HOST` and `PORT` (127.0.0.1:8080), and saves its data in the folder `DATA` (data).
An earlier release can't open that data afterward, so take a backup before you upgrade.
Days change at midnight in `TIME_ZONE` (UTC). In another terminal, with bash and GNU date:

    call() { curl -s -X "$1" "127.0.0.1:8080$2" -H "Authorization: Bearer $TOKEN" ${3:+--json "$3"}; echo; }
    field() { sed -E "s/.*\"$1\":\"([^\"]*)\".*/\1/"; }
    TOKEN=$(curl -s 127.0.0.1:8080/login --json '{"name":"boss","password":"a long password"}' | field token)
    call PUT /branches/north '{"name":"North"}'
    call PUT /branches/south '{"name":"South"}'
    EMMA=$(call POST /titles '{"name":"Emma","author":"Jane Austen"}' | field id)
    call POST /titles/$EMMA/copies '{"barcode":"e1","branch":"south"}'
    call POST /titles/$EMMA/reservations '{"club":"Owls","branch":"north","copies":1,
      "first_day":"'$(date -d '+14 days' +%F)'","last_day":"'$(date -d '+42 days' +%F)'"}'
    call PUT /titles/$EMMA/waiting/boss '{"branch":"south"}'
    call POST /copies/e1/check-in '{"branch":"south"}'   # "ship", since a 21-day loan won't fit
    call GET /titles/$EMMA/plan                          # The reader is expected after the club.

## Routes

Anyone may join, and starts as a reader. The roles are `reader`, `leader`, `desk` and `manager`, and
each may do all that the earlier ones may. Bodies are JSON, and a refusal has an `error` code and a
`message`. A write that repeats an `idempotency-key` header within a day gets the first reply. A
list's `next` is the `?from=` of its next page.

| Role | Route | Body, or what it does |
|-|-|-|
| | `POST /join`, `POST /login` | `name`, `password`. Returns a bearer `token` |
| reader | `POST /logout` | |
| reader | `GET /branches`, `GET /policy`, `GET /titles?starts_with=` | |
| reader | `GET /titles/:id`, `GET /me/titles` | Your loans, reservations, place in line, any `offer`, and the `expected` and `expected_due` dates |
| reader | `PUT`, `DELETE /titles/:id/waiting/:name` | `branch`, and optionally `min_days` (1 to 365). Joins or leaves the waiting list. While a copy is waiting or on its way for you, only the desk can change your branch |
| reader | `POST /copies/:barcode/renewal` | |
| leader | `POST /titles/:id/reservations` | `club`, `branch`, `copies`, `first_day`, `last_day` |
| leader | `GET`, `DELETE /reservations/:id` | Shows how many copies are there, `late` or `short` |
| desk | `POST /titles` | `name`, `author` |
| desk | `POST /titles/:id/copies` | `barcode`, `branch`. It also checks the copy in |
| desk | `DELETE /copies/:barcode` | For a copy that's lost or withdrawn |
| desk | `POST /copies/:barcode/check-in` | `branch`. For a return, an arrival or a copy from the shelf. A short offer shows its `due` |
| desk | `POST /copies/:barcode/extension` | `days` (1 to 14). Gives a reader longer to collect the copy that's waiting, unless a club needs it or a short loan would be too short |
| desk | `POST /copies/:barcode/loan` | `reader`, by name, and optionally `min_days` |
| desk | `POST /copies/:barcode/club-loan` | `reservation` |
| desk | `GET /titles/:id/plan` | Each copy's `last_loan_day`, each club, and each reader's `expected` date |
| desk | `GET /branches/:code/tasks` | Copies to fetch from the shelves and check in, and clubs that are short |
| manager | `PUT /policy` | `loan_days` (21), `late_days` (7), `transfer_days` (3), `pickup_days` (7) |
| manager | `PUT /branches/:code`, `PUT /members/:name/role` | `name`, or `role` |

Desk staff can renew, join, leave or cancel for anyone. **Each branch should work through its tasks
once a day, at any hour, until none is left.** Since its van may then have gone, a loan, a renewal, a
new offer or a new reservation counts on another copy leaving a shelf for another branch only from
tomorrow, and a loan, full or short, only fits if it fits on that count. The copy that's in hand at
the desk can still be shipped today, and a transfer is counted from the check-in that says "ship".

## Limits

- A copy at a branch serves the clubs there in the order of their first days, even if both are late
  and the other order would serve both. So a copy that shows as `late`, or any other that's still on
  its way, can go to an earlier club when it arrives.
- A club that's confirmed while an earlier one is short can count on a copy whose van is due too late
  for the short club. If the van is early, the short club gets that copy, and the new one can be late
  or short. Such a reservation isn't refused, and no spare is shipped for it.
- A club that got nothing shows `short` 0 once its last day to collect is over, just like a club that
  never came.
- A mistaken check-in can't be undone, and nor can a club's loan. If the desk checks in a copy that a
  reader has just borrowed, the loan ends and the copy may be set aside for the next in line. Staff can
  only add the first reader again at the back of the list.
- Missing a short offer never costs a reader their place. It may clear their `min_days`, but setting
  that again can get them another short offer, ahead of those behind them, for as long as one fits.

## What's proved, and what's only tested

The clubs *can be served* if there's any way at all to give each of them every copy on its day. That
supposes that readers collect on their last day, that every borrower is as late as the policy allows,
and that an earlier club may never come. A copy that's already later than that isn't counted.

A loan *fits* if the clubs can be served with the copy out for that loan, even *without today's vans*,
that is, with no other copy leaving a shelf before tomorrow. For a copy that's already set aside,
today's vans do count. src/arrangements.stet defines all this on a title's records, without the planner.

Proved, for clubs:
- A title's plan shows a club short or late exactly when the clubs can't be served. It never gives a
  copy to two reservations at once, or promises it for a day that it can't make.
- While the plan shows a club short or late, any copy that could be at its branch on its day is planned
  for it, or first for a club that starts earlier, or that starts with it and was confirmed first.
- If the clubs can be served, they still can be after any loan, renewal, new reservation or extension.
- If they can be served with a copy at the branch where it's checked in, once that check-in has taken
  back any offers for them, they still can be after whatever it decides.
- If they can be served, a copy that isn't set aside is only offered or lent to a reader for a loan
  that fits. If they can be served without today's vans, a renewal or a new reservation keeps that so.
- A reservation with valid dates isn't refused, up to the quota, if the clubs could be served along
  with it without today's vans.
- A club's last day to collect is fixed when it's confirmed, whatever the policy becomes. From its
  first day until then, it's never told that it has come on the wrong day.

For check-ins:
- A check-in records its decision on that copy, and any date that this gives a reader. It moves no other
  copy, and only ends another's offer if the clubs can't be served with this one at the desk. A copy
  that's already waiting for a reader at that desk stays as it is. The next four rules are about any
  other, once those offers have ended.
- If a full loan fits, the copy isn't held, and it's set aside unless every waiting reader has another.
  If it doesn't fit, but the clubs can be served, the copy is offered for a short loan, or is held or
  shipped for a club.
- If a reader has no copy set aside, and a loan of their `min_days` fits from when this one can be at
  their branch, it's offered to them or to someone ahead.
- A short offer is only made if a full loan doesn't fit, and only at its reader's branch. It's due on
  the latest date that fits.
- An offer waits for the pickup days, or until the latest `collect_by` that its reader has had if that's
  later. It ends sooner only if a full loan from one day later wouldn't fit, or just enough to leave a
  short loan their `min_days`.

For readers:
- A waiting list is never reordered, and no reader has two copies set aside. None is set aside for a
  full loan while someone ahead has none.
- A reader only gets a full loan if the copy was set aside for them, or everyone ahead has one set
  aside. If it's their turn and the loan fits, it isn't refused.
- A short offer that's collected is due on the date that it showed, whatever the policy and the clubs
  have become. Before that, it can be taken back for a club, as any offer can.
- A short loan at the desk gives at least the `min_days` that was sent, and is due on the latest date
  that fits. It passes over no reader without a copy whom a check-in could have given a loan that
  they accept.
- A reader's renewal is refused while another reader waits with no copy set aside. Otherwise it's
  granted if it fits.
- An extension moves the offer's `collect_by` by the days that were sent, and changes nothing else in
  any offer. A short loan keeps the `min_days` that its offer was made for. If the copy is waiting for
  a reader, the extension is granted whenever it leaves those days and the clubs can still be served.
  The exception is a short offer that an earlier release made.
- Time takes no reader off the list until every `collect_by` that they've had since they took their
  place is over, even that of an offer which has since ended or been replaced.
- Time only ends offers, removes reservations that are over, and affects readers who missed an offer
  that waited all the pickup days at their own branch. It can drop those, or if the offer was for a
  short loan, only clear their `min_days`.
- A loan, renewal, reservation or extension is recorded as it's granted, and a refusal changes nothing.
- A member's view of a title lists their own loans and reservations, and nobody else's.

Checked on every call, by planning again, even while a club is short:
- No loan, renewal, new reservation or extension leaves a club any shorter. A reader's loan is compared
  with their going away and freeing any copy set aside for them.
- A renewal leaves no club shorter than if the copy had been handed in at that club's branch today.

Where the proofs stop:
- They're about one title on one day, and about calls that return. That each route uses today's date,
  passes the right copy and person, saves the title and words its reply is only tested.
- On a club's last day to ship, a check-in may ship its copy to a club that the plan didn't pick for
  it. It then plans again to check that no other is any shorter. That it picks a club that's waiting
  for the van is only tested.
- Once the clubs can't all be served, as after a copy is lost, a hold or a refusal is only proved
  against the planner's own choice of who goes short. That the desk then lends a club a copy exactly
  when its branch has one left over from the clubs ahead of it there is only tested. So is that a
  short loan that costs no club more is then still offered, for as long as fits, and that an offer is
  cut short no more than a club needs. A copy that's lent meanwhile can still be missed by a later
  club, as NOTES.md allows.

Checked at every change to the store, and not proved:
- The waiting list is never reordered, and only a manager changes branches and the policy.
- Only staff add, move, lend or set aside a copy, extend an offer, or change the branch of a reader
  whose copy is waiting or on its way.
- Only staff touch someone else's loan, place in line or reservation, apart from removing a place, a
  `min_days` or a reservation that has run out.
- Anyone's change may end someone else's offer early, but only if the title has a reservation. Whether
  that club really needs the copy isn't checked there.

Only tested:
- That a confirmed club really gets its copies on its first day, if returns keep within their margin
  and each branch clears its tasks once a day at any hour. Also that a branch's tasks run out, and
  that all of them together leave no copy idle. Random seasons of library life, with new copies,
  changes of policy and clubs that don't come, compare those with a search of every arrangement. Other
  seasons crowd a club's last day to ship, or check a club that's confirmed while another is short,
  unless an early van then brings the short one a copy.
- That a check-in takes back every offer that a club needs before it decides, and that even while a
  club is short, the next plan has the offer that it named, and no club shorter than if the copy had
  stayed at the desk. Random titles whose copies turn up anywhere compare the two plans.
- That while a club waits for today's van, a renewal or a reservation is refused only if it could
  leave a club short, and that what's granted is safe whichever branches have done their tasks.
- That the desk's short loan is refused only for too few days or for a reader ahead, and with which
  error, and that a branch's tasks don't run out while a check-in there would make a short offer.
  Seasons with short loans compare each offer and desk loan with a model that tries every due date.
- That missing an offer does drop the reader, or clear their `min_days`, also after more time.
- That more time is safe whichever branches have done their tasks, and which error the desk gets for
  a club or a short loan. The seasons compare those with the search of every arrangement.
- That expected dates and due dates come true if everyone is punctual. The seasons live through each
  day to see.
- That an offer of a full loan goes to its reader's own branch if there's time. That an offer is only taken back
  for a club that needs it, and then stays ended, whether or not anything was saved that day.
- That a reservation or an offer which an earlier release saved keeps its last day to collect too.
- That a member's replies, including refusals, are the same whoever else borrows, waits or reserves.
  How long a reply takes isn't compared.
- Who may use each route, and requests that race.
- That the desk's loans, renewals, check-ins and extensions, and reservations, are kept and made once
  through crashes, power losses, disk faults and retries with the same key.

On a title that fills every quota, a check-in or an extension takes about 5 ms, and its expected dates
about 0.7 s, or up to twice that if its readers take short loans.

## The code

src/planner.stet decides which copies serve which clubs. src/title.stet and its parts (check_in,
extensions, loans, reservations, short_loans, vans, waiting) have the rules, and src/pull_list.stet
and src/forecast.stet play those forward. None of them reads the clock or the store.
src/planner_proofs.stet and src/title_proofs.stet have their lemmas. src/state.stet has the stored
data, src/title_changes.stet what a change may do to a title, and src/access.stet who may do what. The
rest are routes and their replies.
