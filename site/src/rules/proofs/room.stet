// The lemmas which show that the search's answer is a row's room.
part of room

proof fn tallies_add(
  one: Tally,
  other: Tally,
  both: Tally,
  first: [Term],
  second: [Term],
  causes: [Id],
) {
  require meaning.is_tally(one, :signed, first, causes)
    and meaning.is_tally(other, :signed, second, causes)
  require both.fixed == one.fixed + other.fixed
  require both.random_squared == one.random_squared + other.random_squared
  require both.nets.size == causes.size
  require every i in 0..causes.size { both.nets[i] == one.nets[i] + other.nets[i] }

  claim both.error() == meaning.combined(:signed, first + second, causes)

  sums.tally_gives_error(both, :signed, first + second, causes)
}

proof fn scaled_row_has_room(budget: Budget, id: Id, growth: Growth, room: Room) {
  require budget.rows.has(id) and growth.describes(budget, id)
  require growth.has_room(room, budget.limit.units * 1000)
  require meaning.has_error(budget, id) or not is_holder(budget.rows[id])

  claim is_room_by_scaling(budget, id, room)

  // At today's size, the row and the rest make up the machine as it is.
  scaled_as_meant(budget, id, growth, growth.own)
  prove growth.own >= 0 and growth.error_if_grown(0) == meaning.error(budget, none)
}

pub proof fn scaled_as_meant(budget: Budget, id: Id, growth: Growth, own: Int) {
  require growth.describes(budget, id)

  claim growth.error_if_scaled(own) == meaning.error_if_scaled(budget, id, own)

  resizing.parts_make_the_whole(budget, id)
  prove scaling.scaled_terms(growth.rates, own) == meaning.scaled_terms(budget, id, own)
}

pub spec fn is_contribution(budget: Budget, id: Id, size: Amount) -> Bool {
  meaning.knows_its_causes(budget)
    and budget.rows.get(id) is some(row)
    and row.kind is :contribution(own)
    and own.size == size
}

proof fn contribution_has_room(budget: Budget, id: Id, today: Amount, growth: Growth, room: Room) {
  require is_contribution(budget, id, today) and growth.describes(budget, id)
  require growth.has_room(room, budget.limit.units * 1000)

  claim is_room_of_contribution(budget, id, today, room)

  grown_as_resized(budget, id, today, growth, today)
  grown_as_resized(budget, id, today, growth, 10_000)
  prove growth.error_if_scaled(largest_allowance.units * 1000)
      == growth.error_if_grown(10_000_000 - today.units) by {
    own_error_is_its_size(budget, id, today)
  }

  if room is :ample { ends_settle_the_rest(budget, id, today, 10_000) }

  if room.change() is some(change) {
    spec last = today + change
    grown_as_resized(budget, id, today, growth, last)
    if last < 10_000 { grown_as_resized(budget, id, today, growth, last + 0.001) }

    // The search only looked at these sizes, and they decide all the others.
    if room is :spare(_) {
      ends_settle_the_rest(budget, id, today, last)
    } else {
      ends_settle_the_rest(budget, id, last, last)
    }
  }
}

proof fn grown_as_resized(budget: Budget, id: Id, today: Amount, growth: Growth, size: Amount) {
  require is_contribution(budget, id, today) and growth.describes(budget, id)

  claim growth.error_if_grown(size.units - today.units)
    == meaning.error_if_resized(budget, id, size)
  claim growth.least_change() == -today
  claim growth.greatest_change() == 10_000 - today

  own_error_is_its_size(budget, id, today)
  resizing.stands_alone(budget, id)
  prove scaling.scaled_terms(growth.rates, size.units * 1000)
    == feeds_inside(budget, id).map(it => meaning.term(it, size))
}

// A contribution can grow to any size that its room doesn't rule out, if the machine fits today.
pub proof fn fits_within_room(budget: Budget, id: Id, today: Amount, room: Room, size: Amount) {
  require is_contribution(budget, id, today) and is_room(budget, id, room)

  claim meaning.error(budget, id) == today.units * 1000
  claim if meaning.fits(budget) and size >= today {
    fits_resized(budget, id, size) or (room.change() is some(change) and size > today + change)
  }

  own_error_is_its_size(budget, id, today)
}

proof fn own_error_is_its_size(budget: Budget, id: Id, size: Amount) {
  require is_contribution(budget, id, size)

  claim meaning.error(budget, id) == size.units * 1000

  resizing.stands_alone(budget, id)
  spec terms = meaning.terms(budget, id)
  prove terms == [terms[0]] and terms[0].size == size.units * 1000
  sums.one_term(terms[0], budget.causes.keys())
}

proof fn ends_settle_the_rest(budget: Budget, id: Id, low: Amount, high: Amount) {
  require budget.rows.has(id) and not is_holder(budget.rows[id])
  require low <= high and fits_resized(budget, id, low) and fits_resized(budget, id, high)
  require if high < 10_000 { not fits_resized(budget, id, high + 0.001) }

  claim fits_only_between(budget, id, low, high)

  prove every size: Amount {
    if size >= low { fits_resized(budget, id, size) == (size <= high) }
  } by {
    // If a larger size fitted, so would the one just past `high`, which lies between the two.
    if size <= high {
      fits_in_between(budget, id, low, size, high)
    } else {
      fits_in_between(budget, id, high, high + 0.001, size)
    }
  }
}

proof fn fits_in_between(budget: Budget, id: Id, low: Amount, size: Amount, high: Amount) {
  require budget.rows.has(id) and not is_holder(budget.rows[id]) and low <= size <= high

  claim if fits_resized(budget, id, low) and fits_resized(budget, id, high) {
    fits_resized(budget, id, size)
  }

  resizing.stands_alone(budget, id)
  spec own = feeds_inside(budget, id)[0]
  prove every other: Amount {
    feeds_inside(budget, id).map(it => meaning.term(it, other)) == [meaning.term(own, other)]
  }

  sums.never_peaks(
    terms_outside(budget, id),
    meaning.term(own, low),
    meaning.term(own, size),
    meaning.term(own, high),
    budget.causes.keys(),
  )
}

proof fn using_adds_directly(budget: Budget, group: Id, size: Amount) {
  claim meaning.feed_beside(budget, group, 0, none) is some(it)
    and meaning.error_if_used(budget, group, size)
      == meaning.error(budget, none) + meaning.term(it, size).size

  if meaning.feed_beside(budget, group, size, none) is some(it) {
    sums.fixed_term_adds_directly(
      meaning.terms(budget, none),
      meaning.term(it, size),
      budget.causes.keys(),
    )
  }
}
