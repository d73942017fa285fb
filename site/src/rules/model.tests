// A slow, plain model of a budget. Unlike the real code, it goes down the tree and uses floats. It
// calls none of that code, so that a slip there can't change both.
import ./budget { Budget }
import ./combining { Source }
import ./corrections { Correction }
import ./units { Id, Nm }

pub data Part { id: Id, source: Source, nm: F64 }

pub fn as_float(length: Nm) -> F64 { F64(length.units) / 1000.0 }

// Each contribution in `top`, as it leaves there.
pub fn parts_of(it: Budget, top: Id?) -> List<Part> {
  var parts = List<Part>()
  for id, row in it.rows {
    if row.parent == top { parts.append(parts_of(it, id)) }
  }

  id = top else return parts
  match it.rows[id].kind {
    :contribution(own) => [Part { id, source: own.source, nm: as_float(own.size) }]
    :group => parts
    :stage(correction) => parts.map(part => corrected(part, correction))
  }
}

// What the whole machine sees of a part that `group` hands upward.
pub fn arriving(it: Budget, group: Id, part: Part) -> Part {
  above = it.rows[group].parent else return part
  left = if it.rows[above].kind is :stage(correction) { corrected(part, correction) } else { part }

  arriving(it, above, left)
}

fn corrected(part: Part, correction: Correction) -> Part {
  var by_kind = 0.0, by_name: F64? = none
  for target, share in correction.shares {
    removed = F64(share.units) / 1000.0
    match target {
      :fixed => if part.source is :fixed { by_kind = removed }
      :random => if part.source is :random { by_kind = removed }
      :cause(id) => if part.source is :shared(cause, _) and cause == id { by_kind = removed }
      :contribution(id) => if id == part.id { by_name = removed }
    }
  }

  Part { ..part, nm: part.nm * (1.0 - (by_name else by_kind)) }
}

pub fn combined(parts: [Part]) -> F64 {
  var direct = 0.0, squares = 0.0, nets = Map<Id, F64>()
  for part in parts {
    match part.source {
      :fixed => direct += part.nm
      :random => squares += part.nm * part.nm
      :shared(cause, :plus) => nets.get_or_insert(cause, 0.0) += part.nm
      :shared(cause, :minus) => nets.get_or_insert(cause, 0.0) -= part.nm
    }
  }

  for _, net in nets { squares += net * net }

  direct + squares.sqrt()
}
