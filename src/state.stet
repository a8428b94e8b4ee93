// The stored data, and the rules that every change to it follows.
import error
import unicode
import server/saved_state { Tx }
import server/store
import ./access
import ./calendar { Policy, Today }
import ./refusals
import ./title { Refusal, Title }
import ./title_changes

// A short name for use in a path, such as a branch's code.
pub type Code = Text
  where 1 <= it.size <= 32 and it.bytes.all(b => is_code_byte(b)),
    "must be 1 to 32 letters, digits or hyphens"

fn is_code_byte(byte: u8) -> Bool { byte.is_letter() or byte.is_digit() or byte == '-' }

pub type Name = Text where 1 <= it.size <= 400

pub data Branch { name: Name }

fn search_key(name: Str) -> Text { unicode.fold_simple(unicode.nfc(name)) }

pub data TitleIndexes {
  name: store.Index<Text>,
  barcode: store.Index<Text>,
  reservation: store.Index<Text>,
  waiter: store.Index<Text>,
  member: store.Index<Text>,          // everyone who borrows, waits for or has reserved the title
  busy_branch: store.Index<Text>,     // the branches that may have something to do about it
  follows_policy: store.Index<Bool>,  // whether it has to be saved before the policy changes
}

pub TitleIndexes is store.Indexes<Text, Title> {
  fn add_keys(edit self, _id: Text, title: Title) {
    @name.add(search_key(title.name))
    may_take_back = title.has_offers() and not title.reservations.is_empty()
    if may_take_back or title.reservations.any(club => club.pickup_days is none) {
      @follows_policy.add(true)
    }

    is_wanted = not title.waiting.is_empty() or not title.reservations.is_empty()
    for item in title.items {
      @barcode.add_unique(item.barcode)
      if item.place is :on_loan(loan) { @member.add(loan.borrower) }
      if item.place is :at_branch(branch, purpose) and (is_wanted or purpose is not :anyone) {
        @busy_branch.add(branch)
      }
    }

    for reservation in title.reservations {
      @reservation.add_unique(reservation.id)
      @member.add(reservation.leader)
      @busy_branch.add(reservation.branch)
    }

    for waiter in title.waiting {
      @waiter.add(waiter.reader)
      @member.add(waiter.reader)
    }
  }
}

// A saved title may be out of date, so other modules only get one that has caught up.
pub type State {
  pub readonly policy: Policy = calendar.first_policy,
  pub branches: store.Table<Text, Branch> = store.Table(),
  titles: store.Table<Text, Title, store.InMemory, TitleIndexes> = store.Table(),
}

pub State is store.Tables

pub const database = saved_state.Database<State>.new()

pub fn State.today(self, now: Moment) -> Today {
  Today { day: calendar.day_at(now), policy: @policy }
}

pub fn State.check_branch(self, code: Str) {
  if not @branches.has(code) {
    fail error.bad_request("no branch has that code", "unknown_branch")
  }
}

pub fn State.add_title(edit self, id: Str, take title: Title) { @titles.insert(id, title) }

pub fn State.has_copy(self, barcode: Str) -> Bool {
  @titles.find(it => it.barcode, barcode) is not none
}

// Returns the id of the copy's title, and its position among that title's items.
pub fn State.find_copy(self, barcode: Str) -> (Text, Size) {
  (id, title) = error.found(@titles.find(it => it.barcode, barcode))
  (id, title.find_item(barcode) else panic("the index has only a title's own barcodes"))
}

pub fn State.title_with_reservation(self, reservation: Str) -> Text {
  error.found(@titles.find(it => it.reservation, reservation)).0
}

// Returns the title as it stands today.
pub fn State.title(self, id: Str, today: Today) -> Title {
  var title = error.found(@titles.get(id))
  title.catch_up(today)
  title
}

// A title may also be listed for a place or a reservation that has run out since it was saved.
pub type Listing = named(prefix: Str) | of_member(id: Str) | busy_at(branch: Str)

// Returns a page of what `show` makes of each title as it stands today, which may be nothing.
pub fn State.list_titles<T: Owned>(
  self,
  listing: Listing,
  cursor: Str,
  limit: Int,
  today: Today,
  show: fn(Str, Title) -> T? fails error.Error,
) -> store.Page<T> {
  match listing {
    :named(prefix) => @titles
      .all_by(it => it.name)
      .with_prefix(search_key(prefix))
      .page(cursor, limit, (id, _) => show(id, @title(id, today)))
    :of_member(member) => @titles
      .all_with_key(it => it.member, member)
      .page(cursor, limit, (id, _) => show(id, @title(id, today)))
    :busy_at(branch) => @titles
      .all_with_key(it => it.busy_branch, branch)
      .page(cursor, limit, (id, _) => show(id, @title(id, today)))
  }
}

// Returns whether the reader is on more than `limit` waiting lists today.
pub fn State.waits_for_more_than(self, reader: Str, limit: Int, today: Today) -> Bool {
  // Time only takes readers off a list, so there's seldom any need to catch up.
  saved = @titles.all_with_key(it => it.waiter, reader).keys()
  saved.size > limit
    and saved.count(id => @title(id, today).find_waiter(reader) is not none) > limit
}

// Every route changes a title through this.
pub fn State.edit_title<T: Owned>(
  edit self,
  id: Str,
  now: Moment,
  change: fn(edit Title, Today) -> T fails Refusal | error.Error,
) -> T {
  today = @today(now)
  var title = @title(id, today)
  outcome = change(edit title, today) catch Refusal(refusal) { fail refusals.to_error(refusal) }
  @titles.put(id, title)
  outcome
}

// The days so far were lived under the old policy, so any offer that it took back is saved first,
// and so is any club's time to collect that still depends on it.
pub fn State.set_policy(edit self, policy: Policy, now: Moment) {
  for id in @titles.all_with_key(it => it.follows_policy, true).keys() {
    @edit_title(id, now, (title, today) => title.record_pickup_days(today))
  }

  @policy = policy
}

pub State is saved_state.Stored {
  keeps_members = true

  // This runs after every change. If a rule is broken, nothing is saved.
  fn rules(before: State, after: State, edit tx: Tx) {
    // A new table won't compile until it's listed here.
    State { policy, branches, titles } = after

    is_manager = access.is_at_least(tx.role, :manager)
    tx.guard_rule("only a manager changes the policy", is_manager or policy == before.policy)

    by_manager =
      branches.all_changes(before.branches, (_, _, now) => is_manager and now is not none)
    tx.guard_rule("only a manager adds or renames a branch, and none is removed", by_manager)

    (member, may_reserve) = (tx.user_id, access.is_at_least(tx.role, :leader))
    day = calendar.day_at(tx.now)

    own_loans_only = is_staff_or_edits_pass(tx.role, before, after, (was, now) => {
      title_changes.only_renews(member, was, now, day)
    })

    tx.guard_rule("only staff record titles, copies, loans and returns", own_loans_only)

    own_place_only = is_staff_or_edits_pass(tx.role, before, after, (was, now) => {
      title_changes.keeps_others_waiting(member, was, now, day)
    })

    tx.guard_rule("only staff change someone else's place on a waiting list", own_place_only)

    no_more_time = is_staff_or_edits_pass(tx.role, before, after, (was, now) => {
      title_changes.gives_no_time(was, now) and title_changes.moves_nobody_with_an_offer(was, now)
    })

    tx.guard_rule("only staff give a reader more time", no_more_time)

    own_reservations_only = is_staff_or_edits_pass(tx.role, before, after, (was, now) => {
      title_changes.keeps_others_reservations(member, may_reserve, was, now, day)
    })

    tx.guard_rule("only staff change someone else's reservation", own_reservations_only)

    // This one binds staff too, who may add a title.
    in_order = titles.all_changes(before.titles, (_, was, now) => {
      (some(old_title), some(title)) = (was, now) else return true
      title_changes.keeps_order(old_title, title)
    })

    tx.guard_rule("waiting readers keep their order", in_order)
  }
}

// Staff are let off. Anyone else may not add or remove a title, and each one that they edit has to
// pass `rule`, which is given it as it was and as it is now.
fn is_staff_or_edits_pass(
  rank: Int,
  before: State,
  after: State,
  rule: fn(Title, Title) -> Bool,
) -> Bool {
  access.is_at_least(rank, :desk) or after.titles.all_changes(before.titles, (_, was, now) => {
    (some(old_title), some(title)) = (was, now) else return false
    rule(old_title, title)
  })
}
