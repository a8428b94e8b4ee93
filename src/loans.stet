// Lending copies to readers and to clubs, and renewing loans.
part of title

pub data Loan {
  borrower: Text,
  branch: Text,  // where it was lent
  due: Day,
  reservation: Text? = none,  // For a club's loan, the borrower is its leader.
}

// The last day on which the copy may come back without spoiling a plan.
pub fn Loan.back_by(self, today: Today) -> Day {
  if @reservation is none { today.back_by(@due) } else { today.club_back_by(@due) }
}

// `min_days` is the fewest days that the reader would accept, if a full loan doesn't fit.
pub fn Title.lend(
  edit self,
  item: Size,
  reader: Str,
  today: Today,
  min_days: SomeDays? = none,
) -> Loan {
  // No club is worse off than if the reader had gone away with nothing.
  claim if succeeds {
    no_club_loses((old self).without(reader).plan(today), @plan(today))
  }

  spec was = old self
  spec is_caught_up = was.is_consistent() and every it in was.items { it.place.is_current(today) }
  spec due = was.items[item].place.usual_due(today)

  // The copy was set aside for this reader, or everyone ahead of them has one set aside, or it's a
  // short loan at the desk that passes over only those whom the copy couldn't suit.
  claim if succeeds and result.due == due {
    was.items[item].place.is_offered_to(reader) or was.all_ahead_are_served(reader)
  }

  claim if succeeds and result.due != due {
    was.is_short_loan(item, reader, min_days, result.due, was.without(reader), today)
  }

  // If every club could be served before, they all still can be.
  claim if succeeds and is_caught_up and was.can_serve_clubs(today) { @can_serve_clubs(today) }

  // Unless the copy was set aside, that's so even if no other can leave a shelf today.
  spec vans = was.items[item].place.vans_for_a_loan()
  claim if succeeds and is_caught_up and was.can_serve_clubs(today) {
    @can_serve_clubs_if(vans, today)
  }

  // The reader has the loan and leaves the list, and a refusal changes nothing.
  claim if succeeds {
    self == was.without(reader).with_place(item, :on_loan(result))
      and result.borrower == reader
      and result.reservation is none
  } else {
    self == was
  }

  // It isn't refused if it's their turn and the clubs can spare the copy.
  claim if is_caught_up
      and was.items[item].place is :at_branch(_, purpose)
      and (if purpose is :reader(offer) {
        offer.reader == reader
      } else {
        was.all_ahead_are_served(reader)
      })
      and was.can_spare_if(vans, item, due, today) {
    succeeds
  }

  :at_branch(branch, _) = @items[item].place else fail Refusal.not_at_a_branch
  var trial = @without(reader)
  proof @ending_offers_is_safe(trial, away: none, today, :to_leave)
  proof @ending_offers_is_safe(trial, Away { item, due }, today, vans)
  loan = Loan { borrower: reader, branch, due: @due_for(item, reader, min_days, today) }
  proof trial.lending_agrees(item, loan, today, vans)
  before = trial.plan(today)
  trial.start_loan(item, loan, before, today)

  // No club was counting on a copy that's set aside, so its reader can collect it in any case.
  is_set_aside = @items[item].place.offer() is not none
  if not is_set_aside and trial.needs_a_van(before, today) { fail Refusal.club_would_be_short }
  self = trial
  loan
}

// Returns when the reader's loan would be due, and fails if it isn't their turn, or if no loan that
// they accept would fit. Whether a full one fits is otherwise left to `lend`.
fn Title.due_for(self, item: Size, reader: Str, min_days: SomeDays?, today: Today) -> Day {
  spec usual = @items[item].place.usual_due(today)
  spec is_their_turn = if @items[item].place.offer() is some(offer) {
    offer.reader == reader
  } else {
    @all_ahead_are_served(reader)
  }

  proved require @items[item].place is :at_branch(_, _)
  claim if succeeds {
    if result == usual {
      is_their_turn
    } else {
      @is_short_loan(item, reader, min_days, result, @without(reader), today)
    }
  }

  claim if is_their_turn and @without(reader).can_spare_if(:gone, item, usual, today) {
    succeeds and result == usual
  }

  claim if is_their_turn and @items[item].place.offer() is not none { succeeds and result == usual }

  if @items[item].place.offer() is some(offer) {
    if offer.reader != reader { fail Refusal.set_aside }
    return offer.due_after(today.day, today)
  }

  full = today.due_after(today.day)
  if min_days is some(days) {
    freed = @without(reader)
    plan = freed.plan(today)
    if not freed.can_stay_out(item, full, plan, today, :gone) {
      due = freed.short_due(item, days, plan, today, :gone) else fail Refusal.club_would_be_short
      if @offer_if_checked_in(item, today) is some(offer) and @is_ahead(offer.reader, reader) {
        fail Refusal.readers_ahead
      }

      return due
    }
  }

  if @would_jump_the_line(reader) { fail Refusal.readers_ahead }
  full
}

// A short offer is lent until its `due`, on any day and under any policy. Otherwise it's a full
// loan.
spec fn Place.usual_due(self, today: Today) -> Int {
  if @offer()?.due is some(due) { due } else { today.day + today.policy.loan_days }
}

fn Title.without(self, reader: Str) -> Title {
  var title = copy self
  title.leave(reader)
  title
}

// A renewal is a full loan from today, so renewing early gains nothing.
pub fn Title.renew(edit self, item: Size, today: Today) -> Loan {
  claim if succeeds { no_club_loses((old self).plan(today), @plan(today)) }
  claim if succeeds and (old self).can_serve_clubs(today) { @can_serve_clubs(today) }
  claim if succeeds and (old self).can_serve_clubs_if(:gone, today) {
    @can_serve_clubs_if(:gone, today)
  }

  // Nor may an overdue copy stay out if its return today would let every club be served.
  claim if succeeds and (old self).can_spare(item, today.day - today.policy.late_days, today) {
    @can_serve_clubs(today)
  }

  // No club is worse off than if the reader had handed the copy in at that club's branch today.
  claim if succeeds {
    every club in old @reservations {
      returned = (old self).with_place(item, :at_branch(club.branch, :undecided))
      no_club_loses(returned.plan(today), @plan(today))
    }
  }

  // Only that loan's due date changes, and a refusal changes nothing.
  claim if succeeds {
    self == (old self).with_place(item, :on_loan(result))
      and (old @items)[item].place is :on_loan(was)
      and was.reservation is none
      and result == Loan { ..was, due: result.due }
      and result.due == max(was.due, today.day + today.policy.loan_days)
  } else {
    self == old self
  }

  // It isn't refused if nobody else is waiting for a copy, and the clubs can spare this one without
  // today's vans.
  claim if (old @items)[item].place is :on_loan(was)
      and was.reservation is none
      and (old self).all_others_are_served(was.borrower)
      and (old self).can_spare_if(
        :gone,
        item,
        max(was.due, today.day + today.policy.loan_days),
        today,
      ) {
    succeeds
  }

  // It doesn't take another reader's turn, and is only said to if it would.
  claim if succeeds { (old self).all_others_are_served(result.borrower) }
  claim if fails Refusal.readers_ahead {
    (old @items)[item].place is :on_loan(was) and not (old self).all_others_are_served(was.borrower)
  }

  :on_loan(loan) = @items[item].place else fail Refusal.not_on_loan
  if loan.reservation is not none { fail Refusal.club_loan }
  renewed = Loan { ..loan, due: max(loan.due, today.due_after(today.day)) }

  var trial = copy self
  proof @lending_agrees(item, renewed, today, :to_leave)
  proof @lending_agrees(item, renewed, today, :gone)
  trial.start_loan(item, renewed, @plan(today), today)

  // A club that's waiting for today's van doesn't stop a renewal, unless that adds to its wait.
  if @is_last_day_to_ship(today) and trial.needs_a_van(@plan_if(:gone, today), today) {
    fail Refusal.club_would_be_short
  }

  // A club may be short already, because this very copy is out. Renewing wouldn't make the plan any
  // worse, so also compare it with the reader handing the copy in at each club's own branch.
  after = trial.plan(today)
  for done, club in @reservations {
    invariant if done > 0 and @can_spare(item, today.day - today.policy.late_days, today) {
      none_short(after)
    }

    var returned = copy self
    returned.items[item].place = :at_branch(club.branch, :undecided)
    proof @returning_is_best(item, club.branch, today)
    if returned.plan(today).is_harmed_by(after) { fail Refusal.club_would_be_short }
  }

  if @keeps_another_waiting(loan.borrower) { fail Refusal.readers_ahead }
  self = trial
  renewed
}

// Hands one copy to a club. Any copy at its branch will do, unless another club needs that one.
pub fn Title.lend_to_club(edit self, item: Size, reservation: Size, today: Today) -> Loan {
  claim if succeeds { no_club_loses((old self).plan(today), @plan(today)) }
  claim if succeeds and (old self).can_serve_clubs(today) { @can_serve_clubs(today) }

  // The copy is lent to that club until its last day, and is counted once.
  spec was = (old @reservations)[reservation]
  claim if succeeds {
    @items == (old self).with_place(item, :on_loan(result)).items
      and result
        == Loan { borrower: was.leader, branch: was.branch, due: was.last_day, reservation: was.id }
      and @reservations[reservation].collected == was.collected + 1
      and @reservations == (old @reservations).with_item_at(reservation, Reservation {
        ..was,
        collected: @reservations[reservation].collected,
      })
      and @waiting == old @waiting
  } else {
    self == old self
  }

  // A club can collect on each of its days, and on no other.
  spec is_its_day = was.first_day <= today.day <= was.last_chance(today)
  claim if succeeds { is_its_day }
  claim if fails Refusal.not_collection_day { not is_its_day }

  // The copy was at the club's branch, and wasn't set aside for a reader.
  claim if succeeds {
    (old @items)[item].place is :at_branch(branch, purpose)
      and branch == was.branch
      and purpose is not :reader(_)
  }

  club = @reservations[reservation]
  :at_branch(branch, _) = @items[item].place else fail Refusal.not_at_a_branch
  if @items[item].place.offer() is not none { fail Refusal.set_aside }
  if branch != club.branch { fail Refusal.wrong_branch }
  if not (club.first_day <= today.day <= club.collect_by(today)) { fail Refusal.not_collection_day }
  if club.collected == club.copies { fail Refusal.all_collected }

  loan = Loan { borrower: club.leader, branch, due: club.last_day, reservation: club.id }
  var trial = copy self
  trial.reservations[reservation].collected += 1
  trial.start_loan(item, loan, @plan(today), today)
  self = trial
  loan
}

// Every loan and renewal is recorded here, unless it leaves a club shorter than it is in `before`.
fn Title.start_loan(edit self, item: Size, take loan: Loan, before: Plan, today: Today) {
  claim if succeeds {
    self == (old self).with_place(item, :on_loan(loan))
  } else {
    self == old self
  }

  claim if succeeds { no_club_loses(before, @plan(today)) }
  claim if succeeds and (old self).is_whole(before) { @can_serve_clubs(today) }
  claim if today.day <= loan.due
      and loan.reservation is none
      and (old self).can_spare(item, loan.due, today)
      and are_counts(before) {
    succeeds
  }

  var trial = copy self
  trial.items[item].place = :on_loan(loan)
  if before.is_harmed_by(trial.plan(today)) { fail Refusal.club_would_be_short }
  self = trial
}
