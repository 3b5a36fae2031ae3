// Hall's theorem. If a search finds no free seat, the columns that it reached are full, and neither
// their rows nor the newcomer can sit anywhere else. That's one row too many for those columns.
part of seating

spec fn Seating.reaches_no_seat(self, movers: [Size?]) -> Bool {
  movers.size == @seats.size and every column, mover in movers {
    mover is none or headcount(@columns, column) == @seats[column]
  }
}

// Of the first `count` columns, the search has reached all that this row may sit in.
spec fn is_explored(cells: [Nat], movers: [Size?], count: Int) -> Bool {
  cells.size == movers.size and every column, cell in cells {
    column >= count or cell.value() == 0 or movers[column] is not none
  }
}

// Each row that the search has reached is explored, or its column is in the queue, or it's one of
// the rows of `origin` from `next_row` on.
spec fn Seating.skips_nobody(
  self,
  table: [List<Nat>],
  newcomer: Size,
  movers: [Size?],
  queue: [Size?],
  origin: Size?,
  next_row: Int,
) -> Bool {
  table.size == @columns.size and every row, place in @columns {
    if is_reached(movers, place) and (place is not none or row == newcomer) {
      is_explored(table[row], movers, movers.size)
        or queue.has(place)
        or (place == origin and row >= next_row)
    }
  }
}

proof fn Seating.dead_end_is_overfull(self, table: [List<Nat>], newcomer: Size, movers: [Size?]) {
  require newcomer < @columns.size, @columns[newcomer] is none, @reaches_no_seat(movers)
  require @skips_nobody(table, newcomer, movers, [], none, table.size)
  claim not has_room(table, @seats)

  chosen = movers.map(mover => mover is not none)
  headcounts_add_up(@columns, chosen)

  // Every column that the search reached is full.
  prove seats_among(@seats, chosen) == seated_among(@columns, chosen)
  sitters_are_confined(table, @columns, chosen, newcomer)

  // The newcomer is the one row too many.
  prove confined_count(table, chosen) > seats_among(@seats, chosen)
}

spec fn sits_among(place: Size?, chosen: [Bool]) -> Bool {
  place is some(column) and is_chosen(chosen, column)
}

spec fn seated_among(places: [Size?], chosen: [Bool]) -> Int {
  places.count(place => sits_among(place, chosen))
}

spec fn headcount_if_chosen(places: [Size?], chosen: [Bool], column: Int) -> Int {
  if is_chosen(chosen, column) { headcount(places, column) } else { 0 }
}

proof fn headcounts_add_up(places: [Size?], chosen: [Bool]) {
  claim range_list(0, chosen.size).sum(column => headcount_if_chosen(places, chosen, column))
    == seated_among(places, chosen)

  if places.size > 0 {
    earlier = places[..places.size - 1]
    headcounts_add_up(earlier, chosen)
    if places[places.size - 1] is some(last) and last < chosen.size {
      sum_differs_at(
        range_list(0, chosen.size),
        last,
        column => headcount_if_chosen(places, chosen, column),
        column => headcount_if_chosen(earlier, chosen, column),
      )
    }
  }
}

proof fn sitters_are_confined(table: [List<Nat>], places: [Size?], chosen: [Bool], newcomer: Size) {
  require table.size == places.size, newcomer >= places.size or places[newcomer] is none
  require every row, place in places {
    if row == newcomer or sits_among(place, chosen) { is_confined(table[row], chosen) }
  }

  claim confined_count(table, chosen)
    >= seated_among(places, chosen) + if newcomer < places.size { 1 } else { 0 }

  if table.size > 0 {
    sitters_are_confined(table[..table.size - 1], places[..table.size - 1], chosen, newcomer)
  }
}

// With as many seats as rows, seating every row takes every seat.
pub proof fn Seating.leaves_no_seat_free(self) {
  require @seats.sum() == @columns.size, every place in @columns { place is not none }
  claim every column, count in @seats { headcount(@columns, column) == count }

  all = @seats.map(_ => true)
  headcounts_add_up(@columns, all)
  prove seated_among(@columns, all) == @columns.size
}
