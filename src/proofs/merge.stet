part of merge

spec fn heads_from<T>(heads: [Head<T>], source: Int) -> Int {
  heads.count(head => head.source == source)
}

spec fn with_one_more<T>(taken: [Size], source: Int, spools: [Spool<T>]) -> [Size] {
  if 0 <= source < min(taken.size, spools.size) and taken[source] < spools[source].size {
    taken.with_item_at(source, taken[source] + 1)
  } else {
    taken
  }
}

proof fn root_comes_first<T: Sortable>(merge: Merge<T>) {
  spec heads = merge.heads.items()

  require merge.is_valid(), heads.size > 0

  claim every other in 0..merge.taken.size {
    if merge.waiting_in(other) is some(waiting) { not waiting.is_before(heads[0].record) }
  }

  claim every index in 1..heads.size { heads[index].source != heads[0].source }
}
