# Copies for Book Club Night

An HTTP service that gathers a library's copies of one title for a book club's date, and keeps the
ordinary waiting list moving for as long as it can. Club leaders reserve copies, and desk staff
record loans and returns. Each check-in answers **lend**, **hold** or **ship**, and readers' expected
dates follow from it. [NOTES.md](NOTES.md) has the rules in detail.

## Running it

    stet build
    MANAGER_NAME=boss MANAGER_PASSWORD='a long password' TIME_ZONE=Europe/London tmp/main

It listens on `HOST` and `PORT` (127.0.0.1:8080), and saves its data in the folder `DATA` (data).
Days change at midnight in `TIME_ZONE` (UTC). In another terminal, with bash and GNU date:

    call() { curl -s -X "$1" "127.0.0.1:8080$2" -H "Authorization: Bearer $TOKEN" ${3:+--json "$3"}; echo; }
    field() { sed -E "s/.*\"$1\":\"([^\"]*)\".*/\1/"; }
    TOKEN=$(curl -s 127.0.0.1:8080/login --json '{"name":"boss","password":"a long password"}' | field token)
    call PUT /branches/north '{"name":"North"}'
    call PUT /branches/south '{"name":"South"}'
    EMMA=$(call POST /titles '{"name":"Emma","author":"Jane Austen"}' | field id)
    call POST /titles/$EMMA/copies '{"barcode":"e1","branch":"south"}'
    call POST /titles/$EMMA/reservations '{"club":"Owls","branch":"north","copies":1,
      "first_day":"'$(date -d '+14 days' +%F)'","last_day":"'$(date -d '+42 days' +%F)'"}'
    call PUT /titles/$EMMA/waiting/boss '{"branch":"south"}'
    call POST /copies/e1/check-in '{"branch":"south"}'   # "ship", since a 21-day loan won't fit
    call GET /titles/$EMMA/plan                          # The reader is expected after the club.

## Routes

Anyone may join, and starts as a reader. The roles are `reader`, `leader`, `desk` and `manager`, and
each may do all that the earlier ones may. Bodies are JSON, and a refusal has an `error` code and a
`message`. A write that repeats an `idempotency-key` header gets the first reply. A list's `next` is
the `?from=` of its next page.

| Role | Route | Body, or what it does |
|-|-|-|
| | `POST /join`, `POST /login` | `name`, `password`. Returns a bearer `token` |
| reader | `POST /logout` | |
| reader | `GET /branches`, `GET /policy`, `GET /titles?starts_with=` | |
| reader | `GET /titles/:id`, `GET /me/titles` | Your loans, reservations, place in line and expected date |
| reader | `PUT`, `DELETE /titles/:id/waiting/:name` | `branch`. Joins or leaves the waiting list |
| reader | `POST /copies/:barcode/renewal` | |
| leader | `POST /titles/:id/reservations` | `club`, `branch`, `copies`, `first_day`, `last_day` |
| leader | `GET`, `DELETE /reservations/:id` | Shows how many copies are there, `late` or `short` |
| desk | `POST /titles` | `name`, `author` |
| desk | `POST /titles/:id/copies` | `barcode`, `branch`. It also checks the copy in |
| desk | `DELETE /copies/:barcode` | For a copy that's lost or withdrawn |
| desk | `POST /copies/:barcode/check-in` | `branch`. For a return, an arrival or a copy from the shelf |
| desk | `POST /copies/:barcode/loan` | `reader`, by name |
| desk | `POST /copies/:barcode/club-loan` | `reservation` |
| desk | `GET /titles/:id/plan` | Each copy's `last_loan_day`, each club, and each reader's `expected` date |
| desk | `GET /branches/:code/tasks` | Copies to fetch from the shelves and check in, and clubs that are short |
| manager | `PUT /policy` | `loan_days` (21), `late_days` (7), `transfer_days` (3), `pickup_days` (7) |
| manager | `PUT /branches/:code`, `PUT /members/:name/role` | `name`, or `role` |

Desk staff can renew, join, leave or cancel for anyone. **Each branch should clear its tasks every
day, and look again before its van leaves,** since a loan elsewhere can add one.

## What's proved, and what's only tested

Proved:
- A plan never gives a copy to two reservations at once, or promises it for a day that it can't make.
  A club's shortfall is exactly what the plan leaves uncovered. A copy on loan is never counted on
  before its late days are up.
- No renewal, loan or new reservation goes through if planning again shows a confirmed club any
  shorter, and a new reservation is covered in full. This holds because it's checked on every call.
  For a loan, the comparison is with the reader going away and freeing any copy set aside for them.
- A check-in decides to hold a copy only if planning with a full loan and its margin shows a club
  shorter. If it doesn't, and a reader is without a copy, the copy is offered.
- A copy is only offered or lent to a reader if everyone ahead of them has one set aside, unless it's
  the copy that was already set aside for them.

Checked at every change to the store: the waiting list is never reordered, only staff record copies,
loans and returns, and only a manager changes branches and the policy.

Only tested:
- That the plan finds an arrangement whenever there is one, so that nothing is refused or held without
  need. It's compared with a search of every arrangement, in random seasons of library life.
- That a confirmed club really gets its copies on its first day, if returns keep within their margin
  and staff do their tasks. The same seasons test that.
- The rest of how a title's records feed the plan, how long offers last, saving a check-in's decision,
  the branches' tasks, the expected dates and the replies.
- Who can see and change what, requests that race, and crashes, power losses and disk faults.

On a title that fills every quota, a check-in takes about 5 ms, and its expected dates about 0.7 s.

## The code

src/planner.stet decides which copies serve which clubs. src/title.stet and its parts (check_in,
loans, reservations, waiting) have the rules, and src/pull_list.stet and src/forecast.stet play those
forward. None of them reads the clock or the store. src/state.stet has the stored data,
src/access.stet says who may do what, and the rest are routes and their replies.
