// What a client is told when a title refuses a request.
import error
import ./title { max_days_ahead, max_items, max_reservations, max_waiting, Refusal }

pub fn to_error(refusal: Refusal) -> error.Error {
  match refusal {
    :too_many_items => error.conflict("a title has at most {max_items} copies", "too_many_copies")
    :too_many_reservations =>
      error.conflict("a title has at most {max_reservations} reservations", "too_many_reservations")
    :bad_dates => error.bad_request(
      "the dates must be in order, and from today to {max_days_ahead} days ahead",
      "bad_dates",
    )
    :too_few_copies(available) =>
      error.conflict("only {available} can be gathered for those dates", "too_few_copies")
    :not_at_a_branch => error.conflict("the copy has to be checked in first", "not_checked_in")
    :not_on_loan => error.conflict("the copy isn't on loan", "not_on_loan")
    :club_loan => error.conflict("a club's loan can't be renewed", "club_loan")
    :club_would_be_short =>
      error.conflict("a confirmed club needs this copy", "club_would_be_short")
    :wrong_branch => error.conflict("the club collects at another branch", "wrong_branch")
    :not_collection_day =>
      error.conflict("the club can't collect copies today", "not_collection_day")
    :all_collected => error.conflict("the club has all of its copies", "all_collected")
    :too_many_waiting =>
      error.conflict("at most {max_waiting} readers can wait for a title", "too_many_waiting")
    :set_aside => error.conflict("the copy is set aside for another reader", "set_aside")
    :readers_ahead => error.conflict("other readers are waiting for this title", "readers_ahead")
    :not_set_aside =>
      error.conflict("the copy isn't waiting at a branch for a reader", "not_set_aside")
    :too_few_days =>
      error.conflict("the loan could be shorter than the reader asked for", "too_few_days")
  }
}
