// The waiting list: joining it, leaving it, and whose turn it is.
part of title

// A reader stays on the list until they borrow a copy, so one whose offer is taken back keeps their
// place.
pub data Waiter {
  reader: Text,
  branch: Text,
  ticket: Int,  // A reader who loses their place and joins again gets a new one.

  // The fewest days that they'd accept. With none, they take only full loans.
  min_days: SomeDays? = none,

  // The latest `collect_by` that any of their offers has shown. It keeps their place until it's
  // over, even if that offer has ended.
  last_day: Day? = none,
}

pub Waiter is store.Row { last_day as "given_until" }

pub fn Title.find_waiter(self, reader: Str) -> Size? {
  @waiting.find_where(waiter => waiter.reader == reader)
}

// A reader who's already waiting keeps their place, and only changes what they ask for.
pub fn Title.join(edit self, reader: Str, branch: Str, min_days: SomeDays? = none) {
  spec was = old @waiting

  // A new reader goes to the back, and nobody else is affected.
  claim @items == old @items and @reservations == old @reservations
  claim if succeeds {
    readers = was.map(it => it.reader)
    @waiting.map(it => it.reader) == if readers.has(reader) { readers } else { readers + [reader] }
  }

  claim if succeeds {
    any waiter in @waiting {
      waiter.reader == reader and waiter.branch == branch and waiter.min_days == min_days
    }
  }

  claim @waiting.filter(it => it.reader != reader) == was.filter(it => it.reader != reader)
  claim if was.size < 500 { succeeds }

  if @find_waiter(reader) is some(at) {
    @waiting[at].branch = branch
    @waiting[at].min_days = min_days
    return
  }

  if @waiting.size >= max_waiting { fail Refusal.too_many_waiting }
  @waiting.push(Waiter { reader, branch, ticket: @next_ticket, min_days })
  @next_ticket += 1
}

pub fn Title.leave(edit self, reader: Str) {
  // Only this reader's place and offer end.
  claim if (old self).is_consistent() {
    @waiting == (old @waiting).filter(it => it.reader != reader)
  }

  claim every waiter in old @waiting { waiter.reader == reader or @waiting.has(waiter) }
  claim @only_ends_offers(old self) and @reservations == old @reservations
  claim every at, item in old @items { item.place.is_offered_to(reader) or @items[at] == item }

  if @item_offered_to(reader) is some(item) { @items[item].place.release() }
  if @find_waiter(reader) is some(at) { _ = @waiting.remove(at) }
}

// Returns the position of the first reader for whom no copy is set aside.
pub fn Title.next_in_line(self) -> Size? {
  @waiting.find_where(waiter => @item_offered_to(waiter.reader) is none)
}

// Returns whether a full loan to this reader, of a copy that isn't set aside, would pass someone
// over.
fn Title.would_jump_the_line(self, reader: Str) -> Bool {
  next = @next_in_line() else return false
  not (@find_waiter(reader) is some(at) and at <= next)
}

// Everyone on the list is ahead of a reader who isn't on it.
fn Title.is_ahead(self, waiter: Str, reader: Str) -> Bool {
  @waiting[..(@find_waiter(reader) else @waiting.size)].any(it => it.reader == waiter)
}

// Returns whether anyone but this borrower is waiting with no copy set aside.
fn Title.keeps_another_waiting(self, borrower: Str) -> Bool {
  @waiting.any(waiter => waiter.reader != borrower and @item_offered_to(waiter.reader) is none)
}

// For someone who isn't on the list, everyone on it is ahead.
spec fn Title.all_ahead_are_served(self, reader: Str) -> Bool {
  every at, waiter in @waiting {
    @is_served(waiter.reader) or any ahead in 0..=at { @waiting[ahead].reader == reader }
  }
}

spec fn Title.all_others_are_served(self, reader: Str) -> Bool {
  every waiter in @waiting { waiter.reader == reader or @is_served(waiter.reader) }
}

// Readers are on the list once each, in the order of their tickets.
spec fn Title.line_is_in_order(self) -> Bool {
  every later, waiter in @waiting {
    waiter.ticket < @next_ticket and every earlier in 0..later {
      @waiting[earlier].ticket < waiter.ticket and @waiting[earlier].reader != waiter.reader
    }
  }
}

// Each reader has the ticket that they had and no earlier a last day, or is new and has a
// ticket that's behind all of those.
spec fn Title.keeps_line_of(self, was: Title) -> Bool {
  was.next_ticket <= @next_ticket and every waiter in @waiting {
    is_new = every before in was.waiting { before.reader != waiter.reader }
    (is_new and waiter.ticket >= was.next_ticket) or any before in was.waiting {
      before.reader == waiter.reader
        and before.ticket == waiter.ticket
        and (if before.last_day is some(day) { waiter.last_day_is_at_least(day) })
    }
  }
}

// Anyone who has a full loan set aside either had a copy already, or has nobody ahead who's without
// one. Whom a short offer may pass over depends on the day, so `check_in` says that.
spec fn Title.offers_follow(self, was: Title) -> Bool {
  every item in @items {
    if item.place.offer() is some(offer) {
      was.is_served(offer.reader) or offer.due is not none or @all_ahead_are_served(offer.reader)
    }
  }
}
