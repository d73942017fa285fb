// Contributions that share one limit. The free ones are scaled together, around the settled ones.
import ./allowances { Outlook, tally_with }
import ./combining { Tally, Term }
import ./meaning
import ./proofs/sums
import ./search
import ./totals { Feed }
import ./units { Amount, Id, Nm }

// A contribution's allowance is either settled already, or scales with its weight.
pub type Stake = settled(Amount) | free(weight: Int, allowance: Amount?)

// There's a stake for each feed.
pub data Pool { feeds: List<Feed>, stakes: List<Stake>, causes: List<Id>, outlook: Outlook }
  where stakes.size == feeds.size

// A size for each feed, and the part of the limit that no free contribution could take up. It
// `stops_short` if there are free contributions, and the limit isn't what decided their sizes.
pub data Shares { sizes: List<Amount>, unused: Nm = 0, stops_short: Bool = false }

// Gives none if the pool can't be made to fit.
pub fn Pool.share(self, limit: Nm) -> Shares? {
  claim if result is none { @settled_error() > limit }
  claim if result is some(shares) {
    @keeps_settled(shares.sizes)
      and shares.unused >= 0
      and @error_at(shares.sizes) + shares.unused.units * 1000 <= limit.units * 1000
  }

  if @already_shared(limit) is some(sizes) { return Shares { sizes } }

  (most, largest) = (units.femtometers(limit), units.max_picometers)
  scale = search.largest_fitting(0, largest, 0, most, it => @tally(@scaled(it)))
    else return Shares { sizes: try @between_scales(most) }
  if scale < largest { return Shares { sizes: @topped_up(scale, limit) } }

  stays = @ignores_scale() and @error(@as_today()) <= most
  sizes = if stays { @as_today() } else { @scaled(largest) }
  unused = limit - units.rounded_up(@error(sizes))
  Shares { sizes, unused, stops_short: @stakes.any(it => it is :free(_, _)) }
}

// There's a size for each feed, and each one that was settled is as it was.
pub spec fn Pool.keeps_settled(self, sizes: [Amount]) -> Bool {
  sizes.size == @stakes.size and every i, stake in @stakes {
    if stake is :settled(amount) { sizes[i] == amount }
  }
}

pub spec fn Pool.terms_at(self, sizes: [Amount]) -> [Term] {
  require sizes.size == @feeds.size

  range_list(0, sizes.size).map(i => meaning.term(@feeds[i], sizes[i]))
}

pub spec fn Pool.error_at(self, sizes: [Amount]) -> Int {
  require sizes.size == @feeds.size

  meaning.combined(@outlook, @terms_at(sizes), @causes)
}

// The allowances that the rows have now, if they come to the limit and the free ones are each
// within a picometer of their proportion. Settling some of those rows leaves both of these true.
fn Pool.already_shared(self, limit: Nm) -> List<Amount>? {
  claim if result is some(sizes) {
    @keeps_settled(sizes) and @error_at(sizes) <= limit.units * 1000
  }

  var sizes = List<Amount>(), free = List<(Int, Int)>()
  for stake in @stakes {
    match stake {
      :settled(amount) => sizes.push(amount)
      :free(weight, allowance) => {
        amount = try allowance
        sizes.push(amount)
        free.push((weight, amount.units))
      }
    }
  }

  if units.rounded_up(@error(sizes)) != limit { return none }
  is_in_proportion = free.all(((weight, size)) => {
    free.all(((other_weight, other_size)) => (size - 1) * other_weight <= (other_size + 1) * weight)
  })

  if is_in_proportion { sizes } else { none }
}

// Rounding every row down can leave some of the limit over, so the first rows are rounded up
// instead. None of them adds more than a picometer, so the most that fit come to exactly the limit.
fn Pool.topped_up(self, scale: Int, limit: Nm) -> List<Amount> {
  proved require @error(@scaled(scale)) <= limit.units * 1000
  claim @keeps_settled(result) and @error_at(result) <= limit.units * 1000

  (down, up) = (@scaled(scale), @scaled(scale + 1))
  if units.rounded_up(@error(down)) == limit { return down }

  most = units.femtometers(limit)
  found = search.largest_fitting(0, down.size, 0, most, it => @tally(up[..it] + down[it..]))

  // So the fit doesn't rest on the panic.
  prove found is not none
  count = found else panic("the rows fit when they're all rounded down")

  up[..count] + down[count..]
}

// Free rows that have to cancel a settled one can step over all that fits, from one scale to the
// next. This goes a row at a time instead.
fn Pool.between_scales(self, most: Int) -> List<Amount>? {
  claim if result is some(sizes) { @keeps_settled(sizes) and @error_at(sizes) <= most }

  last = units.max_picometers * @feeds.size - 1

  @stepped(try search.largest_fitting(0, last, 0, most, it => @tally(@stepped(it))))
}

// Each step takes one more row on to the next scale, starting with the first.
fn Pool.stepped(self, steps: Int) -> List<Amount> {
  claim @keeps_settled(result)

  (scale, count) = (steps / @feeds.size, steps % @feeds.size)

  @scaled(scale + 1)[..count] + @scaled(scale)[count..]
}

// Whether the free rows come to nothing by themselves, as under a perfect correction. There's then
// nothing to work their allowances out from. Each one may be off by a picometer, from rounding.
fn Pool.ignores_scale(self) -> Bool {
  var alone = @scaled(units.max_picometers)
  for i, stake in @stakes {
    if stake is :settled(_) { alone[i] = 0 }
  }

  @error(alone) <= @stakes.count(it => it is :free(_, _)) * 1000
}

// What the settled contributions come to by themselves.
pub fn Pool.settled_error(self) -> Nm {
  spec is_all_free = every it in @stakes { it is :free(_, _) }
  claim if is_all_free { result == 0 }

  sizes = @scaled(0)
  proof if is_all_free {
    sums.nothing_comes_to_nothing(@outlook, @terms_at(sizes), @causes)
  }

  units.rounded_up(@error(sizes))
}

// The allowances when the heaviest free contribution gets this many picometers.
fn Pool.scaled(self, picometers: Int) -> List<Amount> {
  claim @keeps_settled(result)

  heaviest = @stakes.map(it => if it is :free(weight, _) { weight } else { 1 }).max() else 1

  @stakes.map(it => match it {
    :settled(amount) => amount
    :free(weight, _) => Nm.units(weight * picometers / heaviest)
  })
}

fn Pool.as_today(self) -> List<Amount> {
  claim @keeps_settled(result)

  List.filled_by(@feeds.size, i => if @stakes[i] is :settled(it) { it } else { @feeds[i].size })
}

fn Pool.error(self, sizes: [Amount]) -> Int {
  claim if sizes.size == @feeds.size { result == @error_at(sizes) }

  @tally(sizes).error()
}

fn Pool.tally(self, sizes: [Amount]) -> Tally {
  claim if sizes.size == @feeds.size { result.error() == @error_at(sizes) }

  terms = List.filled_by(@feeds.size, i => @feeds[i].term_at(sizes[i]))

  tally_with(@outlook, terms, @causes)
}
