// How errors combine:
//
//     error = Σ fixed + √( Σ random² + Σ over causes of (Σ signed errors of that cause)² )
import ./units { Id }

pub type Sign = plus | minus
pub type Source = fixed | random | shared(cause: Id, sign: Sign)

// In femtometers. Only a scaled group comes near the largest, which is more than all of a budget's
// other rows could cancel.
pub const max_magnitude = 10_000_000_000_000
pub type Magnitude = Int where 0 <= it <= max_magnitude

// One contribution, as it arrives at the place where errors are being added up.
pub data Term { source: Source, size: Magnitude }

// The sums that an error is worked out from. `nets` has one signed sum for each cause.
pub data Tally { fixed: Int, random_squared: i128, nets: List<Int> }

pub fn Source.sign(self) -> Sign {
  if self is :shared(_, sign) { sign } else { :plus }
}

pub fn Term.fixed_part(self) -> Magnitude {
  if @source is :fixed { @size } else { 0 }
}

pub fn Term.random_part(self) -> Magnitude {
  if @source is :random { @size } else { 0 }
}

// How far this term moves in one direction when `cause` acts.
pub fn Term.push(self, cause: Id, sign: Sign) -> Magnitude {
  if @source == :shared(cause, sign) { @size } else { 0 }
}

pub fn tally(terms: [Term], causes: [Id]) -> Tally {
  claim result.fixed == terms.sum(term => if term.source is :fixed { term.size } else { 0 })
  claim result.random_squared
    == terms.sum(term => if term.source is :random { term.size * term.size } else { 0 })
  claim result.nets.size == causes.size
  claim every i, cause in causes {
    result.nets[i] == pushes(terms, cause, :plus) - pushes(terms, cause, :minus)
  }

  Tally {
    fixed: terms.sum(term => term.fixed_part()),
    random_squared: terms.sum(term => square(term.random_part())),
    nets: causes.map(cause => total_push(terms, cause, :plus) - total_push(terms, cause, :minus)),
  }
}

pub spec fn pushes(terms: [Term], cause: Id, sign: Sign) -> Int {
  terms.sum(term => if term.source == :shared(cause, sign) { term.size } else { 0 })
}

pub fn total_push(terms: [Term], cause: Id, sign: Sign) -> Int {
  claim result == pushes(terms, cause, sign)

  terms.sum(term => term.push(cause, sign))
}

// The tally of two lists of terms together. Both have to be for the same causes.
pub fn Tally.plus(self, other: Tally) -> Tally {
  require @nets.size == other.nets.size

  Tally {
    fixed: @fixed + other.fixed,
    random_squared: @random_squared + other.random_squared,
    nets: List.filled_by(@nets.size, i => @nets[i] + other.nets[i]),
  }
}

// The error in femtometers. The random errors and each cause's net are independent of each other.
pub fn Tally.error(self) -> Int {
  claim is_root(result - @fixed, @random_squared + @nets.sum(net => net * net))

  @fixed + root(@squares())
}

// Puts errors in order, even those that are rounded up to the same femtometer.
pub fn Tally.rank(self) -> (Int, i128) {
  squares = @squares()
  independent = root(squares)

  (@fixed + independent, squares - square(independent))
}

fn Tally.squares(self) -> i128 { @random_squared + @nets.sum(net => square(net)) }

fn square(n: Int) -> i128 { i128(n) * n }

pub spec fn is_root(root: Int, of: Int) -> Bool {
  root >= 0 and root * root >= of and (root == 0 or (root - 1) * (root - 1) < of)
}

// The square root, rounded up. A float comes close, and whole numbers settle it.
pub fn root(n: i128) -> Int {
  claim is_root(result, n)

  var guess = F64(n).sqrt().to_int_clamped(0, Int.max_value())
  while square(guess) < n { guess += 1 }
  while guess > 0 and square(guess - 1) >= n { guess -= 1 }

  guess
}
