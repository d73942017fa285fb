// A budget is a limit, and a tree of rows whose errors have to fit within it.
import json { Json }
import ./allowances { Outlook }
import ./combining { Sign, Source }
import ./corrections { Correction, Target }
import ./meaning
import ./units { Amount, Id, Nm, SignedAmount }

pub data Contribution { source: Source, size: Amount }

// A group only tidies what's in it. A stage is a group that also corrects.
pub type Kind = contribution(Contribution) | group | stage(Correction)

// The most error that a row's team may hand upward.
pub type Allowance = unset | open(Amount) | locked(Amount)

pub data Row {
  name: Text,
  kind: Kind,
  parent: Id? = none,
  // A row with no team belongs to the team of the group that it's in.
  team: Text = "",
  allowance: Allowance = :unset,
}

// What the free allowances are made proportional to.
pub type Basis = errors | allowances | equal

pub type Reserve = Int where 0 <= it <= 50

// `reserve` is the percentage of the limit that's held back from the teams.
pub data Policy { basis: Basis = :errors, reserve: Reserve = 0, outlook: Outlook = :signed }

pub data Budget {
  title: Text,
  limit: Amount,
  causes: Map<Id, Text> = Map(),
  rows: Map<Id, Row> = Map(),
  // The order in which rows are listed. No figure depends on it.
  order: List<Id> = [],
  next_id: Id = 1,
  // The allowances that the last applied draft replaced. They're only kept if that draft stopped
  // short of a lock or the limit, since it can't then be recognized by its figures.
  drafted_from: Map<Id, Allowance>? = none,
  policy: Policy = Policy {},
}

pub Budget is Json

pub fn Policy.available(self, limit: Amount) -> Nm {
  claim result.units == limit.units * (100 - @reserve) / 100 and result <= limit

  Nm.units(limit.units * (100 - @reserve) / 100)
}

pub fn Allowance.amount(self) -> Amount? {
  match self {
    :unset => none
    :open(amount) | :locked(amount) => amount
  }
}

pub fn Contribution.signed_size(self) -> SignedAmount {
  if @source.sign() is :minus { -@size } else { @size }
}

// Only a shared contribution keeps the sign.
pub fn Contribution.with_signed_size(self, signed: SignedAmount) -> Contribution {
  claim if @source is :shared(_, _) { result.signed_size() == signed }

  :shared(cause, _) = @source else return Contribution { source: @source, size: signed.abs() }

  Contribution {
    source: :shared(cause, if signed < 0 { :minus } else { :plus }),
    size: signed.abs(),
  }
}

// Every way in which a contribution can add.
pub fn Budget.sources(self, sign: Sign) -> List<Source> {
  [Source.fixed, Source.random] + @causes.keys().map(cause => Source.shared(cause, sign))
}

pub fn Kind.cause(self) -> Id? {
  if self is :contribution(it) and it.source is :shared(cause, _) { cause } else { none }
}

pub fn Row.can_hold_rows(self) -> Bool { @kind is not :contribution(_) }

// `start` and the groups round it, from the inside out.
pub fn Budget.groups_from(self, start: Id?) -> List<Id> { climb(@rows, start, @rows.size) }

// The groups round a row, from the inside out.
pub fn Budget.groups_above(self, id: Id) -> List<Id> { @groups_from(@rows.get(id)?.parent) }

// Counting the steps makes this end even if a damaged file has put a group inside itself.
pub fn climb(rows: Map<Id, Row>, start: Id?, steps: Size) -> List<Id> {
  claim never panics except ["deep recursion"]
  claim terminates
  claim result == meaning.chain(rows, start, steps)
  claim result.size <= steps
  claim result.is_empty() or start == result[0]
  claim every i in 1..result.size { rows.get(result[i - 1])?.parent == result[i] }
  claim if steps > 0 and start is some(first) and rows.get(first) is some(group) {
    result.is_empty() != group.can_hold_rows()
  }

  id = start else return []
  row = rows.get(id) else return []
  if steps == 0 or not row.can_hold_rows() { return [] }

  [id] + climb(rows, row.parent, steps - 1)
}

// Whether a row is `top` or is somewhere inside it. A `top` of none is the whole machine.
pub fn Budget.is_within(self, id: Id, top: Id?) -> Bool {
  group = top else return true
  id == group or @groups_above(id).has(group)
}

// The corrections that these groups make. A plain group makes none.
pub fn Budget.corrections_in(self, groups: [Id]) -> List<Correction> {
  claim identical(result, meaning.stages_in(@rows, groups))

  groups.filter_map(id => correction_of(@rows, id))
}

pub fn correction_of(rows: Map<Id, Row>, id: Id) -> Correction? {
  if (try rows.get(id)).kind is :stage(correction) { correction } else { none }
}

// Whether the cause or the contribution that a target names is in the budget.
pub fn Budget.knows(self, target: Target) -> Bool {
  match target {
    :fixed | :random => true
    :cause(id) => @causes.has(id)
    :contribution(id) => @rows.get(id) is some(row) and not row.can_hold_rows()
  }
}
