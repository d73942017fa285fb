// What a correction stage takes out of the errors that pass through it.
import ./combining { Source }
import ./meaning
import ./units { Id, Share }

// The errors that a stage aims at: all of one kind, all from one cause, or one contribution.
pub type Target = fixed | random | cause(Id) | contribution(Id)

pub data Correction { shares: Map<Target, Share> = Map() }

// The part of an error that's left, in billionths. That's exact for up to three stages in a row.
pub type Remainder = Int where 0 <= it <= 1_000_000_000
pub const untouched = 1_000_000_000

pub table target_for(source: Source) -> Target {
  :fixed            => :fixed
  :random           => :random
  :shared(cause, _) => :cause(cause)
}

// A share that names the contribution takes the place of the share for its kind.
pub fn Correction.share_of(self, id: Id, source: Source) -> Share {
  claim result.units == meaning.share_removed(self, id, source)

  @shares.get(:contribution(id)) else @shares.get(target_for(source)) else 0
}

// Each stage removes its share of whatever the stages before it left.
pub fn remainder_after(stages: [Correction], id: Id, source: Source) -> Remainder {
  claim result == meaning.remainder(stages, id, source)
  claim if every stage in stages { stage.share_of(id, source) == 0 } { result == untouched }
  claim if stages is [stage] {
    result == untouched - stage.share_of(id, source).units * 1_000_000
  }

  // Up to three stages, nothing is lost to rounding.
  claim if stages is [first, second, third] {
    result
      == (1000 - meaning.share_removed(first, id, source))
        * (1000 - meaning.share_removed(second, id, source))
        * (1000 - meaning.share_removed(third, id, source))
  }

  var remainder: Remainder = untouched
  for stage in stages {
    remainder = remainder * (1000 - stage.share_of(id, source).units) / 1000
  }

  remainder
}
