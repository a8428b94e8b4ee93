// The waiting list, and the copies that are set aside for the readers on it.
part of title

// A reader stays on the list until they borrow a copy, so one whose offer is taken back keeps their
// place.
pub data Waiter {
  reader: Text,
  branch: Text,
  ticket: Int,  // A reader who loses their place and joins again gets a new one.

  // The fewest days that they'd accept. With none, they take only full loans.
  min_days: SomeDays? = none,

  // The latest `collect_by` that any of their offers has shown. It keeps their place until it's
  // over, even if that offer has ended.
  last_day: Day? = none,
}

pub Waiter is store.Row { last_day as "given_until" }

spec fn Waiter.last_day_is_at_least(self, day: Int) -> Bool {
  @last_day is some(last) and day <= last
}

// The day until which a copy that's ready on `ready` waits for them, unless its loan wouldn't fit.
fn Waiter.uncut_offer_end(self, ready: Day, today: Today) -> Day {
  claim result == @owed_until(ready, today)

  max(today.collect_by(ready), @last_day else ready)
}

spec fn Waiter.owed_until(self, ready: Int, today: Today) -> Int {
  pickup_ends = ready + today.policy.pickup_days
  if @last_day is some(last) and pickup_ends < last { last } else { pickup_ends }
}

// A copy that's set aside for a reader.
pub data Offer {
  reader: Text,
  collect_by: Day,

  // Whether missing it can cost the reader their place, or for a short loan their `min_days`.
  // `Waiter.offer` settles this, and an extension never changes it.
  is_costly_to_miss: Bool,
  due: Day? = none,  // Only a short offer has one.

  // For a short offer, the reader's as it was made. Earlier releases didn't save this.
  min_days: SomeDays? = none,
} where due is none or (due is some(day) and collect_by < day)

pub Offer is store.Row { is_costly_to_miss as "is_full" }

// Makes an offer of a copy that waits at `branch` from `ready`. With a `due`, it's for a short
// loan.
fn Waiter.offer(self, branch: Str, ready: Day, collect_by: Day, due: Day?, today: Today) -> Offer {
  // A miss only counts against a reader who had their time, at the branch that they chose. It takes
  // all that they're owed to cost their place, but only the pickup days to cost their `min_days`.
  enough = if due is none { @uncut_offer_end(ready, today) } else { today.collect_by(ready) }
  Offer {
    reader: @reader,
    collect_by,
    is_costly_to_miss: branch == @branch and collect_by >= enough,
    due,
    min_days: if due is none { none } else { @min_days },
  }
}

// The day on which the loan is due, if it's collected on `start`.
fn Offer.due_after(self, start: Day, today: Today) -> Day { @due else today.due_after(start) }

// If the copy is set aside, its reader keeps the date that it shows, whatever becomes of the offer.
fn Title.record_last_day(edit self, item: Size) {
  claim @only_records_last_day(old self, item)

  offer = @items[item].place.offer() else return
  for edit waiter in @waiting {
    if waiter.reader != offer.reader { continue }
    waiter.last_day = max(offer.collect_by, waiter.last_day else offer.collect_by)
  }
}

// The title is as it was, except that any reader whom this copy is set aside for has a last day
// that's no earlier than its date.
spec fn Title.only_records_last_day(self, was: Title, item: Int) -> Bool {
  self == Title { ..was, waiting: @waiting }
    and @waiting.size == was.waiting.size
    and every at, before in was.waiting {
      if was.items.get(item)?.place.offer() is some(offer)
          and offer.reader == before.reader
          and not before.last_day_is_at_least(offer.collect_by) {
        @waiting[at] == Waiter { ..before, last_day: offer.collect_by }
      } else {
        @waiting[at] == before
      }
    }
}

pub fn Title.find_waiter(self, reader: Str) -> Size? {
  @waiting.find_where(waiter => waiter.reader == reader)
}

// A reader who's already waiting keeps their place, and only changes what they ask for.
pub fn Title.join(edit self, reader: Str, branch: Str, min_days: SomeDays? = none) {
  spec was = old @waiting

  // A new reader goes to the back, and nobody else is affected.
  claim @items == old @items and @reservations == old @reservations
  claim if succeeds {
    readers = was.map(it => it.reader)
    @waiting.map(it => it.reader) == if readers.has(reader) { readers } else { readers + [reader] }
  }

  claim if succeeds {
    any waiter in @waiting {
      waiter.reader == reader and waiter.branch == branch and waiter.min_days == min_days
    }
  }

  claim @waiting.filter(it => it.reader != reader) == was.filter(it => it.reader != reader)
  claim if was.size < 500 { succeeds }

  if @find_waiter(reader) is some(at) {
    @waiting[at].branch = branch
    @waiting[at].min_days = min_days
    return
  }

  if @waiting.size >= max_waiting { fail Refusal.too_many_waiting }
  @waiting.push(Waiter { reader, branch, ticket: @next_ticket, min_days })
  @next_ticket += 1
}

pub fn Title.leave(edit self, reader: Str) {
  // Only this reader's place and offer end.
  claim if (old self).is_in_order() { @waiting == (old @waiting).filter(it => it.reader != reader) }
  claim every waiter in old @waiting { waiter.reader == reader or @waiting.has(waiter) }
  claim @only_ends_offers(old self) and @reservations == old @reservations
  claim every at, item in old @items { item.place.is_offered_to(reader) or @items[at] == item }

  if @item_offered_to(reader) is some(item) { @items[item].place.release() }
  if @find_waiter(reader) is some(at) { _ = @waiting.remove(at) }
}

pub fn Title.item_offered_to(self, reader: Str) -> Size? {
  @items.find_where(item => item.place.is_offered_to(reader))
}

// Returns the position of the first reader for whom no copy is set aside.
pub fn Title.next_in_line(self) -> Size? {
  @waiting.find_where(waiter => @item_offered_to(waiter.reader) is none)
}

spec fn Title.is_served(self, reader: Str) -> Bool {
  any item in @items {
    item.place is :at_branch(_, :reader(offer)) | :in_transit(_, _, :reader(offer))
      and offer.reader == reader
  }
}

// For someone who isn't on the list, everyone on it is ahead.
spec fn Title.all_ahead_are_served(self, reader: Str) -> Bool {
  every at, waiter in @waiting {
    @is_served(waiter.reader) or any ahead in 0..=at { @waiting[ahead].reader == reader }
  }
}

spec fn Title.all_others_are_served(self, reader: Str) -> Bool {
  every waiter in @waiting { waiter.reader == reader or @is_served(waiter.reader) }
}

// Readers are on the list once each, in the order of their tickets. Each copy that's set aside is
// for one of them, who has no other, and it arrives before their time to collect it is up. No
// offer ends after its reader's last day, and none that can cost them their place ends before it.
spec fn Title.is_in_order(self) -> Bool {
  (every later, waiter in @waiting {
    waiter.ticket < @next_ticket and every earlier in 0..later {
      @waiting[earlier].ticket < waiter.ticket and @waiting[earlier].reader != waiter.reader
    }
  })
    and every at, item in @items {
      if item.place.offer() is some(offer) {
        (any waiter in @waiting {
          waiter.reader == offer.reader and waiter.last_day_is_at_least(offer.collect_by)
        })
          and (every other in 0..at { not @items[other].place.is_offered_to(offer.reader) })
          and (if item.place is :in_transit(_, arrives, _) { arrives <= offer.collect_by })
          and (if offer.is_costly_to_miss and offer.due is none {
            every waiter in @waiting {
              waiter.reader != offer.reader or not waiter.last_day_is_at_least(offer.collect_by + 1)
            }
          })
      }
    }
}

// Each reader has the ticket that they had and no earlier a last day, or is new and has a
// ticket that's behind all of those.
spec fn Title.keeps_line_of(self, was: Title) -> Bool {
  was.next_ticket <= @next_ticket and every waiter in @waiting {
    is_new = every before in was.waiting { before.reader != waiter.reader }
    (is_new and waiter.ticket >= was.next_ticket) or any before in was.waiting {
      before.reader == waiter.reader
        and before.ticket == waiter.ticket
        and (if before.last_day is some(day) { waiter.last_day_is_at_least(day) })
    }
  }
}

// Anyone who has a full loan set aside either had a copy already, or has nobody ahead who's without
// one. Whom a short offer may pass over depends on the day, so `check_in` says that.
spec fn Title.offers_follow(self, was: Title) -> Bool {
  every item in @items {
    if item.place.offer() is some(offer) {
      was.is_served(offer.reader) or offer.due is not none or @all_ahead_are_served(offer.reader)
    }
  }
}

spec fn Title.only_ends_offers(self, was: Title) -> Bool {
  @items.size == was.items.size and every at, item in was.items {
    @items[at].barcode == item.barcode
      and (@items[at].place == item.place or match item.place {
        :at_branch(branch, :reader(_)) => @items[at].place == :at_branch(branch, :undecided)
        :in_transit(to, arrives, :reader(_)) =>
          @items[at].place == :in_transit(to, arrives, :undecided)
        else => false
      })
  }
}

// Returns whether a full loan to this reader, of a copy that isn't set aside, would pass someone
// over.
fn Title.would_jump_the_line(self, reader: Str) -> Bool {
  next = @next_in_line() else return false
  not (@find_waiter(reader) is some(at) and at <= next)
}

// Everyone on the list is ahead of a reader who isn't on it.
fn Title.is_ahead(self, waiter: Str, reader: Str) -> Bool {
  @waiting[..(@find_waiter(reader) else @waiting.size)].any(it => it.reader == waiter)
}

// Returns whether anyone but this borrower is waiting with no copy set aside.
fn Title.keeps_another_waiting(self, borrower: Str) -> Bool {
  @waiting.any(waiter => waiter.reader != borrower and @item_offered_to(waiter.reader) is none)
}

pub fn Title.has_offers(self) -> Bool { @items.any(item => item.place.offer() is not none) }

pub fn Place.offer(self) -> read Offer? {
  match self {
    :at_branch(_, :reader(offer)) | :in_transit(_, _, :reader(offer)) => offer
    else => none
  }
}

fn Place.is_offered_to(self, reader: Str) -> Bool {
  @offer() is some(offer) and offer.reader == reader
}

// Leaves the copy where it is, but meant for nobody.
fn Place.release(edit self) {
  match edit self {
    :at_branch(_, purpose) | :in_transit(_, _, purpose) => purpose = :undecided
    :on_loan(_) => {}
  }
}
