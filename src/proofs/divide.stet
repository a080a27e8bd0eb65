// Why dividing a strip loses no column and no step.
part of sweep

proof fn last_columns_rise(after: Int, parts: [Strip], last_columns: [Int]) {
  require are_side_by_side(after, parts), end_at(parts, last_columns)
  claim is_rising(last_columns) and every x in last_columns { after < x }
}

// Each step or column within the first `count` parts falls in exactly one of them.
proof fn falls_in_one_part(after: Int, parts: [Strip], count: Int, x: Int) {
  require are_side_by_side(after, parts), 0 <= count <= parts.size
  claim after <= border(after, parts, count)
  claim parts[..count].count(part => part.has(x))
    == if after < x <= border(after, parts, count) { 1 } else { 0 }
  decreases count

  if count > 0 { falls_in_one_part(after, parts, count - 1, x) }
}

spec fn end_at(parts: [Strip], last_columns: [Int]) -> Bool {
  last_columns.size == parts.size
    and every index, part in parts { last_columns[index] == part.end() }
}

spec fn have_same_columns(parts: [Strip], others: [Strip]) -> Bool {
  parts.size == others.size and every index, part in parts {
    part.after == others[index].after and part.columns.records == others[index].columns.records
  }
}
