// The lemmas which show that the search's answer is a row's room.
part of room

spec fn Growth.terms_after(self, change: Int) -> [Term] {
  @inside.map(it => meaning.scaled_term(it, @own + change * 1000, @basis))
}

pub spec fn Growth.grown(self, change: Int) -> Int {
  meaning.combined(:signed, @other_terms + @terms_after(change), @causes)
}

pub spec fn Growth.describes(self, budget: Budget, id: Id) -> Bool {
  @causes == budget.causes.keys()
    and @other_terms == terms_outside(budget, id)
    and @own == meaning.error(budget, id)
    and if @own > 0 {
      @basis == @own and @inside == feeds_inside(budget, id)
    } else {
      @basis == 1000 and @inside == feeds_inside(budget, id).map(it => Feed { ..it, size: 0.001 })
    }
}

pub spec fn Growth.has_room(self, room: Room, most: Int) -> Bool {
  match room {
    :spare(more) => more >= 0
      and more.units < @greatest_change()
      and @grown(0) <= most
      and @grown(more.units) <= most < @grown(more.units + 1)
    :ample => @grown(0) <= most and @grown(@greatest_change()) <= most
    :excess(less) => less > 0
      and -less.units >= @least_change()
      and @grown(0) > most
      and @grown(-less.units) <= most < @grown(1 - less.units)
    :counterweight(more) => more > 0
      and more.units <= @greatest_change()
      and @grown(more.units) <= most < @grown(0)
      and (more.units == @greatest_change() or @grown(more.units + 1) > most)
    :out_of_reach => @grown(0) > most
    :nothing_to_scale => false
  }
}

proof fn tallies_add(
  one: Tally,
  other: Tally,
  both: Tally,
  first: [Term],
  second: [Term],
  causes: [Id],
) {
  require meaning.is_tally(one, :signed, first, causes)
    and meaning.is_tally(other, :signed, second, causes)
  require both.fixed == one.fixed + other.fixed
  require both.random_squared == one.random_squared + other.random_squared
  require both.nets.size == causes.size
  require every i in 0..causes.size { both.nets[i] == one.nets[i] + other.nets[i] }

  claim both.error() == meaning.combined(:signed, first + second, causes)

  prove both.nets == causes.map(cause => meaning.net(:signed, first + second, cause))

  meaning.tally_gives_error(both, :signed, first + second, causes)
}

proof fn group_has_room(budget: Budget, id: Id, growth: Growth, room: Room) {
  require budget.rows.has(id) and growth.describes(budget, id)
  require growth.has_room(room, budget.limit.units * 1000)
  require meaning.error(budget, id) > 0 or not is_holder(budget.rows[id])

  claim is_room_of_group(budget, id, room)

  if growth.own > 0 {
    prove every it in growth.inside {
      meaning.scaled_term(it, growth.own, growth.own) == meaning.term(it, it.size)
    } by {
      scaled_as_sized(it, it.size, growth.own, growth.own)
    }

    prove growth.terms_after(0) == feeds_inside(budget, id).map(it => meaning.term(it, it.size))
    parts_make_the_whole(budget, id)
    prove growth.grown(0) == meaning.error(budget, none)
    if room.change() is some(change) {
      grown_as_meant(budget, id, growth, change.units)
      grown_as_meant(budget, id, growth, change.units + 1)
    }
  }
}

proof fn grown_as_meant(budget: Budget, id: Id, growth: Growth, change: Int) {
  require growth.describes(budget, id) and growth.own > 0

  claim growth.grown(change) == error_if_grown(budget, id, change)
}

proof fn scaled_as_sized(it: Feed, size: Amount, to: Int, from: Int) {
  require from > 0 and to >= 0 and it.size.units * to == size.units * from

  claim meaning.scaled_term(it, to, from) == meaning.term(it, size)

  spec arriving = size.units * 1000 * it.remainder
  prove it.size.units * 1000 * it.remainder * to == arriving * from
  prove arriving * from / from == arriving
}

proof fn parts_make_the_whole(budget: Budget, id: Id) {
  spec inside = feeds_inside(budget, id).map(it => meaning.term(it, it.size))
  spec parts = terms_outside(budget, id) + inside
  spec causes = budget.causes.keys()
  claim meaning.combined(:signed, parts, causes) == meaning.error(budget, none)

  spec whole = meaning.terms(budget, none)
  prove is_permutation(parts, whole)
  order_is_ignored(parts, whole, causes)
}

proof fn order_is_ignored(one: [Term], other: [Term], causes: [Id]) {
  require is_permutation(one, other)

  claim meaning.combined(:signed, one, causes) == meaning.combined(:signed, other, causes)

  prove meaning.fixed_sum(one) == meaning.fixed_sum(other)
  prove meaning.random_squares(one) == meaning.random_squares(other)
  prove every cause in causes {
    meaning.net(:signed, one, cause) == meaning.net(:signed, other, cause)
  }

  prove meaning.net_squares(:signed, one, causes) == meaning.net_squares(:signed, other, causes)
}
