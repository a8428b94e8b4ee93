// The copies that are set aside for waiting readers, and how long each of them waits.
part of title

// A copy that's set aside for a reader.
pub data Offer {
  reader: Text,
  collect_by: Day,

  // Whether missing it can cost the reader their place, or for a short loan their `min_days`.
  // `Waiter.offer` settles this, and an extension never changes it.
  is_costly_to_miss: Bool,
  due: Day? = none,  // Only a short offer has one.

  // For a short offer, the reader's as it was made. Earlier releases didn't save this.
  min_days: SomeDays? = none,
} where due is none or (due is some(day) and collect_by < day)

pub Offer is store.Row { is_costly_to_miss as "is_full" }

// The day on which the loan is due, if it's collected on `start`.
fn Offer.due_after(self, start: Day, today: Today) -> Day { @due else today.due_after(start) }

// Makes an offer of a copy that waits at `branch` from `ready`. With a `due`, it's for a short
// loan.
fn Waiter.offer(self, branch: Str, ready: Day, collect_by: Day, due: Day?, today: Today) -> Offer {
  // A miss only counts against a reader who had their time, at the branch that they chose. It takes
  // all that they're owed to cost their place, but only the pickup days to cost their `min_days`.
  enough = if due is none { @uncut_offer_end(ready, today) } else { today.collect_by(ready) }
  Offer {
    reader: @reader,
    collect_by,
    is_costly_to_miss: branch == @branch and collect_by >= enough,
    due,
    min_days: if due is none { none } else { @min_days },
  }
}

// The day until which a copy that's ready on `ready` waits for them, unless its loan wouldn't fit.
fn Waiter.uncut_offer_end(self, ready: Day, today: Today) -> Day {
  claim result == @owed_until(ready, today)

  max(today.collect_by(ready), @last_day else ready)
}

spec fn Waiter.owed_until(self, ready: Int, today: Today) -> Int {
  pickup_ends = ready + today.policy.pickup_days
  if @last_day is some(last) and pickup_ends < last { last } else { pickup_ends }
}

// If the copy is set aside, its reader keeps the date that it shows, whatever becomes of the offer.
fn Title.record_last_day(edit self, item: Size) {
  claim @only_records_last_day(old self, item)

  offer = @items[item].place.offer() else return
  for edit waiter in @waiting {
    if waiter.reader != offer.reader { continue }
    waiter.last_day = max(offer.collect_by, waiter.last_day else offer.collect_by)
  }
}

// The title is as it was, except that any reader whom this copy is set aside for has a last day
// that's no earlier than its date.
spec fn Title.only_records_last_day(self, was: Title, item: Int) -> Bool {
  self == Title { ..was, waiting: @waiting }
    and @waiting.size == was.waiting.size
    and every at, before in was.waiting {
      if was.items.get(item)?.place.offer() is some(offer)
          and offer.reader == before.reader
          and not before.last_day_is_at_least(offer.collect_by) {
        @waiting[at] == Waiter { ..before, last_day: offer.collect_by }
      } else {
        @waiting[at] == before
      }
    }
}

spec fn Waiter.last_day_is_at_least(self, day: Int) -> Bool {
  @last_day is some(last) and day <= last
}

pub fn Place.offer(self) -> read Offer? {
  match self {
    :at_branch(_, :reader(offer)) | :in_transit(_, _, :reader(offer)) => offer
    else => none
  }
}

fn Place.is_offered_to(self, reader: Str) -> Bool {
  @offer() is some(offer) and offer.reader == reader
}

pub fn Title.item_offered_to(self, reader: Str) -> Size? {
  @items.find_where(item => item.place.is_offered_to(reader))
}

pub fn Title.has_offers(self) -> Bool { @items.any(item => item.place.offer() is not none) }

spec fn Title.is_served(self, reader: Str) -> Bool {
  any item in @items {
    item.place is :at_branch(_, :reader(offer)) | :in_transit(_, _, :reader(offer))
      and offer.reader == reader
  }
}

// Leaves the copy where it is, but meant for nobody.
fn Place.release(edit self) {
  match edit self {
    :at_branch(_, purpose) | :in_transit(_, _, purpose) => purpose = :undecided
    :on_loan(_) => {}
  }
}

spec fn Title.only_ends_offers(self, was: Title) -> Bool {
  @items.size == was.items.size and every at, item in was.items {
    @items[at].barcode == item.barcode
      and (@items[at].place == item.place or match item.place {
        :at_branch(branch, :reader(_)) => @items[at].place == :at_branch(branch, :undecided)
        :in_transit(to, arrives, :reader(_)) =>
          @items[at].place == :in_transit(to, arrives, :undecided)
        else => false
      })
  }
}

// Each copy that's set aside is for a waiting reader, who has no other.
spec fn Title.has_one_offer_each(self) -> Bool {
  every at, item in @items {
    if item.place.offer() is some(offer) {
      (any waiter in @waiting { waiter.reader == offer.reader })
        and every other in 0..at { not @items[other].place.is_offered_to(offer.reader) }
    }
  }
}

// Each offer's copy arrives before the time to collect it is up. No offer ends after its reader's
// last day, and none that can cost them their place ends before it.
spec fn Title.offer_dates_agree(self) -> Bool {
  every item in @items {
    if item.place.offer() is some(offer) {
      can_cost_place = offer.is_costly_to_miss and offer.due is none
      (if item.place is :in_transit(_, arrives, _) { arrives <= offer.collect_by })
        and every waiter in @waiting {
          if waiter.reader == offer.reader {
            waiter.last_day_is_at_least(offer.collect_by)
              and not (can_cost_place and waiter.last_day_is_at_least(offer.collect_by + 1))
          }
        }
    }
  }
}
