// Splits the difference between two versions of a section into its causes.
import ./figures { Row, is_by_id }
import ./numbers

pub type Change = added(Row) | removed(Row) | edited(before: Row, after: Row)

// Signed grams, by cause.
pub data Parts { quantity: i128 = 0, factor: i128 = 0, added: i128 = 0, removed: i128 = 0 }

spec fn Parts.net(self) -> Int { @quantity + @factor + @added + @removed }

spec fn Parts.gross(self) -> Int {
  max(@quantity, -@quantity)
    + max(@factor, -@factor)
    + max(@added, -@added)
    + max(@removed, -@removed)
}

// Each part counts by its size, so a larger quantity can't hide behind a smaller factor.
pub fn Parts.movement(self) -> i128 {
  @quantity.abs() + @factor.abs() + @added.abs() + @removed.abs()
}

// An edited row goes to its new quantity at the reviewed factor, and then to its new factor. Each
// part is a difference of two rounded figures, so rounding leaves nothing over.
pub fn Change.parts(self) -> Parts {
  // A part is only blamed on what changed.
  claim if self is :edited(before, after) {
    result.added == 0
      and result.removed == 0
      and (before.quantity != after.quantity or result.quantity == 0)
      and (before.kg_per_unit != after.kg_per_unit or result.factor == 0)
  }

  match self {
    :added(row) => Parts { added: row.grams() }
    :removed(row) => Parts { removed: -row.grams() }
    :edited(before, after) => {
      between = numbers.grams(after.quantity, before.kg_per_unit)
      Parts { quantity: between - before.grams(), factor: after.grams() - between }
    }
  }
}

pub data Explanation {
  reviewed: i128,
  current: i128,
  changes: List<Change>,
  parts: Parts,
  movement: i128,  // This is what counts toward reopening.
}

// Both lists are sorted by id, as a Section's rows are.
pub fn explain(before: [Row], after: [Row]) -> Explanation {
  claim result.reviewed == before.sum(row => row.grams())
  claim result.current == after.sum(row => row.grams())

  // The explained parts add up exactly to the change.
  claim result.parts.net() == result.current - result.reviewed

  // Every increase and every decrease counts in full.
  claim result.movement == result.changes.sum(change => change.parts().gross())
  claim result.movement >= (result.current - result.reviewed).abs()

  // No change is left out, counted twice or put down to the wrong cause.
  claim if is_by_id(before) and is_by_id(after) {
    result.movement == movement_between(before, after)
      and result.parts.quantity == before.sum(was => quantity_part(was, after))
      and result.parts.factor == before.sum(was => factor_part(was, after))
      and result.parts.added == after.sum(now => lone_grams(now, before))
      and result.parts.removed == -before.sum(was => lone_grams(was, after))
  }

  // Rows that only have new places haven't moved.
  claim if same_evidence(before, after) { result.movement == 0 and result.changes.is_empty() }

  changes = differences(before, after)
  var sum = Parts {}, movement: i128 = 0
  for at, change in changes {
    invariant sum.net() == changes[..at].sum(each => each.parts().net())
    invariant movement == changes[..at].sum(each => each.parts().gross())
    invariant movement >= sum.net().abs()
    invariant sum.quantity == changes[..at].sum(each => each.parts().quantity)
    invariant sum.factor == changes[..at].sum(each => each.parts().factor)
    invariant sum.added == changes[..at].sum(each => each.parts().added)
    invariant sum.removed == changes[..at].sum(each => each.parts().removed)

    parts = change.parts()
    sum.quantity += parts.quantity
    sum.factor += parts.factor
    sum.added += parts.added
    sum.removed += parts.removed
    movement += parts.movement()
  }

  Explanation {
    reviewed: figures.total(before),
    current: figures.total(after),
    changes,
    parts: sum,
    movement,
  }
}

// The rule for movement, which looks up each row by its id and doesn't depend on their order.
pub spec fn movement_between(before: [Row], after: [Row]) -> Int {
  before.sum(was => row_movement(was, after)) + after.sum(now => lone_grams(now, before).abs())
}

spec fn row_movement(was: Row, after: [Row]) -> Int {
  quantity_part(was, after).abs() + factor_part(was, after).abs() + lone_grams(was, after).abs()
}

spec fn quantity_part(was: Row, after: [Row]) -> Int {
  at = after.find_where(row => row.id == was.id) else return 0
  numbers.grams(after[at].quantity, was.kg_per_unit) - was.grams()
}

spec fn factor_part(was: Row, after: [Row]) -> Int {
  at = after.find_where(row => row.id == was.id) else return 0
  after[at].grams() - numbers.grams(after[at].quantity, was.kg_per_unit)
}

// All of a row's grams if the other version doesn't have it, and otherwise none.
spec fn lone_grams(row: Row, others: [Row]) -> Int {
  if others.find_where(other => other.id == row.id) is none { row.grams() } else { 0 }
}

pub spec fn same_evidence(before: [Row], after: [Row]) -> Bool {
  before.size == after.size and every at in 0..before.size {
    after[at] == Row { ..before[at], place: after[at].place, factor_place: after[at].factor_place }
  }
}

fn is_edited(before: Row, after: Row) -> Bool {
  before.quantity != after.quantity
    or before.kg_per_unit != after.kg_per_unit
    or before.factor != after.factor
    or before.unit != after.unit
}

// These are the changes to the first i rows of one version, and the first j of the other.
spec fn accounts_for(changes: [Change], before: [Row], i: Int, after: [Row], j: Int) -> Bool {
  require 0 <= i <= before.size and 0 <= j <= after.size

  changes.sum(change => change.parts().gross())
      == before[..i].sum(was => row_movement(was, after))
        + after[..j].sum(now => lone_grams(now, before).abs())
    and changes.sum(change => change.parts().quantity)
      == before[..i].sum(was => quantity_part(was, after))
    and changes.sum(change => change.parts().factor)
      == before[..i].sum(was => factor_part(was, after))
    and changes.sum(change => change.parts().added)
      == after[..j].sum(now => lone_grams(now, before))
    and changes.sum(change => change.parts().removed)
      == -before[..i].sum(was => lone_grams(was, after))
}

fn differences(before: [Row], after: [Row]) -> List<Change> {
  claim result.sum(change => change.parts().net())
    == after.sum(row => row.grams()) - before.sum(row => row.grams())
  claim if same_evidence(before, after) { result.is_empty() }
  claim if is_by_id(before) and is_by_id(after) {
    accounts_for(result, before, before.size, after, after.size)
  }

  var changes = List<Change>(), i = 0, j = 0
  while i < before.size or j < after.size {
    invariant changes.sum(change => change.parts().net())
      == after[..j].sum(row => row.grams()) - before[..i].sum(row => row.grams())
    invariant if same_evidence(before, after) { i == j and changes.is_empty() }
    invariant if is_by_id(before) and is_by_id(after) {
      (i == before.size or every b in 0..j { after[b].id < before[i].id })
        and (j == after.size or every a in 0..i { before[a].id < after[j].id })
    }

    invariant if is_by_id(before) and is_by_id(after) { accounts_for(changes, before, i, after, j) }

    if j == after.size or (i < before.size and before[i].id < after[j].id) {
      prove if is_by_id(before) and is_by_id(after) {
        after.find_where(row => row.id == before[i].id) is none
      }

      changes.push(:removed(before[i]))
      i += 1
    } else if i == before.size or after[j].id < before[i].id {
      prove if is_by_id(before) and is_by_id(after) {
        before.find_where(row => row.id == after[j].id) is none
      }

      changes.push(:added(after[j]))
      j += 1
    } else {
      prove if is_by_id(before) and is_by_id(after) {
        after.find_where(row => row.id == before[i].id) == j
          and before.find_where(row => row.id == after[j].id) == i
      }

      if is_edited(before[i], after[j]) { changes.push(:edited(before[i], after[j])) }
      i += 1
      j += 1
    }
  }

  changes
}
