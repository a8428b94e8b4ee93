# Copies for Book Club Night

A book club needs twelve copies of one title on a certain day, but the library's copies are scattered
among branches and borrowers. This HTTP service gathers them in time, and keeps the ordinary waiting
list moving for as long as it can. Club leaders reserve copies, readers join the waiting list, and desk
staff record loans and returns.

## How it works

The desk **checks in** each copy that's returned, arrives by van or is fetched from a shelf. The answer
is to **lend** it, to **hold** it for a club, or to **ship** it to another branch.

- The library's **policy** says how many days a **full loan** lasts (21 at first), how late a return may
  be (7), how long a transfer between branches takes (3), and how long a copy waits to be picked up (7).
  The late days and one transfer make up a loan's **margin**.
- A loan or a reservation **fits** if every club would still get its copies, allowing for that margin.
- A check-in can **set a copy aside** for a waiting reader, so that nobody else may borrow it. That's an
  **offer**, and the reader has until its `collect_by` date to come. The desk can extend that date.
- A reader can give the fewest days that they'd accept, as `min_days`. If a full loan no longer fits
  before a club's date, they can then be offered a **short loan**.
- A club can lack a copy, as when one is lost. It shows as `late` if a copy will come after its first
  day, and as `short` if none can be counted on. A reader's offer may then be taken back for it.
- A branch's **tasks** are the copies that it has to fetch from its shelves and check in.

**Each branch should work through its tasks once a day, at any hour, until none is left.** Its van may
then have gone, so a loan, a renewal, a new offer or a new reservation only fits if it needs no other
copy to leave a shelf before tomorrow. The copy that's in hand at the desk can still be shipped today,
and a transfer is counted from the check-in that says "ship".

[NOTES.md](NOTES.md) has the rest of the rules.

## Running it

Build the server, and start it with a name and a password for its first manager:

    stet build
    MANAGER_NAME=boss MANAGER_PASSWORD='a long password' tmp/main

It listens on `HOST` and `PORT` (127.0.0.1:8080), and saves its data in the folder `DATA` (data). Days
change at midnight in `TIME_ZONE`, which is UTC unless you give a name such as Europe/London. Take a
backup before you upgrade, since an earlier release may not open the data afterward.

Run the following steps in another terminal, with bash, curl and GNU date, on a server with no data yet.

1. Log in as the manager, who may also work the desk and reserve. This prints nothing.

       call() { curl -s -X "$1" "127.0.0.1:8080$2" -H "Authorization: Bearer $TOKEN" ${3:+--json "$3"}; echo; }
       field() { sed -E "s/.*\"$1\":\"([^\"]*)\".*/\1/"; }
       day() { date -u -d "+$1 days" +%F; }
       TOKEN=$(curl -s 127.0.0.1:8080/login --json '{"name":"boss","password":"a long password"}' | field token)

2. Add two branches, and a title with a copy at each. The branches answer with their codes and names.
   Each copy answers `"action":"lend"`, since nobody needs it yet.

       call PUT /branches/north '{"name":"North"}'
       call PUT /branches/south '{"name":"South"}'
       EMMA=$(call POST /titles '{"name":"Emma","author":"Jane Austen"}' | field id)
       call POST /titles/$EMMA/copies '{"barcode":"e1","branch":"north"}'
       call POST /titles/$EMMA/copies '{"barcode":"e2","branch":"south"}'

3. Reserve a copy at north for the Owls from today, keeping their reservation's id, and one for the Larks
   in two weeks. The Larks' answer has `"at_the_branch":0` and `"short":0`: their copy isn't there yet,
   but it can be.

       OWLS=$(call POST /titles/$EMMA/reservations '{"club":"Owls","branch":"north","copies":1,
         "first_day":"'$(day 0)'","last_day":"'$(day 28)'"}' | field id)
       call POST /titles/$EMMA/reservations '{"club":"Larks","branch":"north","copies":1,
         "first_day":"'$(day 14)'","last_day":"'$(day 42)'"}'

4. Join the waiting list, which answers with an empty body, and try to borrow south's copy. That's
   refused with `"error":"club_would_be_short"`, since a 21-day loan doesn't fit before the Larks' date.

       call PUT /titles/$EMMA/waiting/boss '{"branch":"south"}'
       call POST /copies/e2/loan '{"reader":"boss"}'

5. Ask for south's tasks, which list e2, and check both copies in. The answer for e2 is
   `"action":"ship"`, to arrive at north in three days. For e1 it's `"action":"hold"`, for the Owls.

       call GET /branches/south/tasks
       call POST /copies/e2/check-in '{"branch":"south"}'
       call POST /copies/e1/check-in '{"branch":"north"}'

6. Lend e1 to the Owls. The answer is the loan, which is `due` on their last day, in 28 days.

       call POST /copies/e1/club-loan '{"reservation":"'$OWLS'"}'

7. Look at the title's plan. The Owls have `"collected":1`, and the waiting reader's `expected` date is
   in 31 days, when e1 will have come back and been shipped to south.

       call GET /titles/$EMMA/plan

## Routes

Anyone may join, and starts as a reader. The roles are `reader`, `leader`, `desk` and `manager`, and
each may do all that the earlier ones may. Bodies are JSON, and a refusal has an `error` code and a
`message`. A write that repeats an `idempotency-key` header within a day gets the first reply. A
list's `next` is the `?from=` of its next page.

| Role | Route | Body, or what it does |
|-|-|-|
| | `POST /join`, `POST /login` | `name`, `password`. Returns a bearer `token` |
| reader | `POST /logout` | |
| reader | `GET /branches`, `GET /policy`, `GET /titles?starts_with=` | |
| reader | `GET /titles/:id`, `GET /me/titles` | Your loans, reservations, place in line, any `offer`, and the `expected` and `expected_due` dates |
| reader | `PUT`, `DELETE /titles/:id/waiting/:name` | `branch`, and optionally `min_days` (1 to 365). Joins or leaves the waiting list. While a copy is waiting or on its way for you, only the desk can change your branch |
| reader | `POST /copies/:barcode/renewal` | |
| leader | `POST /titles/:id/reservations` | `club`, `branch`, `copies`, `first_day`, `last_day` |
| leader | `GET`, `DELETE /reservations/:id` | Shows how many copies are there, `late` or `short` |
| desk | `POST /titles` | `name`, `author` |
| desk | `POST /titles/:id/copies` | `barcode`, `branch`. It also checks the copy in |
| desk | `DELETE /copies/:barcode` | For a copy that's lost or withdrawn |
| desk | `POST /copies/:barcode/check-in` | `branch`. For a return, an arrival or a copy from the shelf. A short offer shows its `due` |
| desk | `POST /copies/:barcode/extension` | `days` (1 to 14). Gives a reader longer to collect the copy that's waiting, unless a club needs it or a short loan would be too short |
| desk | `POST /copies/:barcode/loan` | `reader`, by name, and optionally `min_days` |
| desk | `POST /copies/:barcode/club-loan` | `reservation` |
| desk | `GET /titles/:id/plan` | Each copy's `last_loan_day`, each club, and each reader's `expected` date |
| desk | `GET /branches/:code/tasks` | Copies to fetch from the shelves and check in, and clubs that are short |
| manager | `PUT /policy` | `loan_days` (21), `late_days` (7), `transfer_days` (3), `pickup_days` (7) |
| manager | `PUT /branches/:code`, `PUT /members/:name/role` | `name`, or `role` |

Desk staff can renew, join, leave or cancel for anyone.

## Limits

- A copy at a branch serves the clubs there in the order of their first days, even if both are late
  and the other order would serve both. So a copy that shows as `late`, or any other that's still on
  its way, can go to an earlier club when it arrives.
- A club that's confirmed while an earlier one is short can count on a copy whose van is due too late
  for the short club. If the van is early, the short club gets that copy, and the new one can be late
  or short. Such a reservation isn't refused, and no spare is shipped for it.
- A club that got nothing shows `short` 0 once its last day to collect is over, just like a club that
  never came.
- A mistaken check-in can't be undone, and nor can a club's loan. If the desk checks in a copy that a
  reader has just borrowed, the loan ends and the copy may be set aside for the next in line. Staff can
  only add the first reader again at the back of the list.
- Missing a short offer never costs a reader their place. It may clear their `min_days`, but setting
  that again can get them another short offer, ahead of those behind them, for as long as one fits.
- On a title that fills every quota, a check-in or an extension takes about 5 ms. Its expected dates
  take about 0.7 s, or up to twice that if its readers take short loans.

## What's proved, and what's only tested

The proofs are about one title on one day, and about calls that return. In them, the clubs *can be
served* if there's any way at all to give each of them every copy on its day, even if readers collect
on their last day and every borrower is as late as the policy allows. src/arrangements.stet defines that.

These rules are proved:
- **A club keeps its copies.** If the clubs can be served, they still can be after any loan, renewal,
  extension or new reservation. If they can be served with a copy at the desk where it's checked in,
  they still can be after whatever that check-in decides.
- **A club is told the truth.** The plan has a club late or short exactly when the clubs can't be
  served. A club's last day to collect is fixed when it's confirmed, whatever the policy becomes.
- **A copy serves one reservation at a time.** The plan never gives it to two at once, or promises it
  for a day that it can't make.
- **A check-in leaves no copy idle.** It never holds one if a full loan fits. If a waiting reader has no
  offer, and a loan that they accept fits, it's set aside for them or for someone ahead, unless it was
  already waiting there for a reader.
- **What fits is granted.** That's so for a reservation with valid dates, up to the quota, for a full
  loan when it's the reader's turn, and for a reader's renewal when every other waiting reader has an offer.
- **Waiting readers keep their order.** The list is never reordered, and nobody has two offers. A reader
  is only offered a full loan, or given one without an offer, if everyone ahead has an offer. A renewal
  is refused while another waiting reader has none.
- **A reader keeps the time that they were given.** Time takes nobody off the list until every
  `collect_by` that they've had since they joined is over, and never for missing a short loan.
- **A short loan is long enough.** Its offer leaves the reader's `min_days` on any day that they may
  collect it, even after an extension, and it's due on the date that the offer showed. One that's made
  at the desk gives at least the `min_days` that was sent.
- **A member's view of a title** lists their own loans and reservations, and nobody else's.

These rules are checked each time, as the server runs:
- Even while a club is short, no loan, renewal, extension or new reservation leaves any club shorter.
  The server plans again with each of those, and refuses one that would. It also plans again before a
  check-in ships a copy, on a club's last day for that, which the plan hadn't picked for the club.
- The store refuses a change that reorders a waiting list, or that its sender's role doesn't allow.
  Only staff handle copies, give more time, or touch someone else's loan, place or reservation. But
  anyone's change may also save what has run out, or end an offer on a title that has a reservation.

The rest is only tested, much of it by playing random seasons of library life against a slow model:
- A confirmed club really gets its copies on its first day, if returns keep within their margin and
  each branch does its tasks. Those tasks run out, and all of them together leave no copy idle.
- Once the clubs can't all be served, the right club gets each copy at the desk, a short loan that costs
  no club more is still offered, and an offer is only cut short or taken back for a club that needs it.
- On a club's last day to ship, its copies leave whichever branch does its tasks first, and a renewal
  or a reservation is only refused if it could leave a club short.
- Expected dates come true if everyone is punctual.
- Missing an offer does cost what NOTES.md says, and a refused short loan or extension gets the right error.
- Each route is open to the right roles, uses today's date and the right copy and person, saves the
  title and words its reply correctly, even when requests race.
- A member's replies are the same whoever else borrows, waits or reserves. How long they take isn't compared.
- Loans, renewals, check-ins, extensions and reservations are kept, and made once, through crashes,
  power losses, disk faults and retries with the same key.
- A reservation or an offer that an earlier release saved keeps its last day to collect.

To check all this, run `stet prove --thorough` and `stet test --thorough --scripts`.
`stet prove --list-claims` prints each claim exactly.

## The code

All of it is in src/. Nothing in the first four rows reads the clock or the store.

| Where | What's there |
|-|-|
| planner.stet | It decides which copies serve which clubs. Its lemmas are in planner_proofs.stet |
| title.stet | One title's records and its plan. The claims' terms are in arrangements.stet, and their lemmas in title_proofs.stet |
| The title's other parts | The rules: reservations, loans, short_loans, check_in, waiting, offers, extensions, expiry, taking_back and vans. sparing.stet answers whether the clubs can spare a copy |
| pull_list.stet, forecast.stet | They play those rules forward, for a branch's tasks and for expected dates |
| state.stet, title_changes.stet | The stored data, and what a change may do to it |
| access.stet | Who may do what |
| main.stet and the rest | The routes and their replies |
| x.tests | The tests of x.stet |
| scenes/ | Tests of the whole server, by subject |
| seasons/ | The random seasons, what they check, and what they ask the slow model in search.tests |
