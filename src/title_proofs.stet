// Lemmas for the claims on a title's methods.
part of title

// The planner's arrangements are just the title's, if it's told the truth about each copy and club.
proof fn Title.planner_agrees(
  self,
  supplies: [Supply],
  needs: [Need],
  away: Int,
  due: Int,
  today: Today,
) {
  require supplies.size == @items.size and needs.size == @reservations.size
  require every at, item in @items {
    if at == away {
      supplies[at] is :out(day) and day == due + today.policy.late_days
    } else {
      item.place.counts_as(supplies[at], today)
    }
  }

  require every at, club in @reservations { club.asks_for(needs[at], today) }
  claim is_servable(supplies, needs, today) == @can_spare(away, due, today)

  prove every arrangement: Arrangement {
    planner.serves(arrangement.seats, supplies, needs, today)
      == @is_served_by(arrangement.seats, away, due, today)
  }
}
