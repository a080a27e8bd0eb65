// Reads several sorted spools as one.
part proofs/merge

import ./sorter { Sortable }
import ./spool { Reader, Spool, reads_back }

// The next record of a spool that has any left.
type Head<T> { record: T, source: Size }

// A tie goes to the earlier spool.
fn comes_first<T: Sortable>(a: Head<T>, b: Head<T>) -> Bool {
  if a.source < b.source { not b.record.is_before(a.record) } else { a.record.is_before(b.record) }
}

pub type Merge<T> {
  pub readonly spools: [Spool<T>],
  readers: List<Reader<T>> = [],
  heads: Heap<Head<T>> = Heap(),
  pub readonly taken: ProofOnly<List<Size>> = proof_only([]),  // How many came from each so far.
}

// This holds for as long as the spools read back.
pub spec fn Merge.is_valid<T: Sortable>(self) -> Bool {
  @taken.size == @readers.size <= @spools.size
    and is_heap(@heads.items(), (a, b) => comes_first(a, b))
    and (every head in @heads.items() { identical(@waiting_in(head.source), head.record) })
    and every source, reader in @readers {
      size = @spools[source].size
      identical(reader.records(), @spools[source].records)
        and @taken[source] <= size
        and reader.done() == min(@taken[source] + 1, size)
        and heads_from(@heads.items(), source) == min(size - @taken[source], 1)
    }
}

// The first record of a spool that hasn't been returned.
pub spec fn Merge.waiting_in(self, source: Int) -> T? {
  if 0 <= source < min(@spools.size, @taken.size) {
    @spools[source].records.get(@taken[source])
  } else {
    none
  }
}

pub fn Merge.new<T: Sortable>(spools: [Spool<T>]) -> Merge<T> {
  claim if succeeds {
    identical(result.spools, spools) and result.taken.size == spools.size
  }

  claim if succeeds {
    every count in result.taken { count == 0 }
  }

  claim if succeeds and reads_back() { result.is_valid() }

  var merge = Merge { spools }
  for source, each_spool in spools {
    invariant identical(merge.spools, spools) and merge.taken.size == source
    invariant every count in merge.taken { count == 0 }
    invariant if reads_back() { merge.is_valid() }

    var reader = each_spool.reader()
    if reader.next() is some(record) {
      merge.heads.push(Head { record, source }, (a, b) => comes_first(a, b))
    }

    merge.readers.push(reader)
    merge.taken = proof_only(merge.taken + [0])
  }

  merge
}

// Returns a spool's index and its next record, which no other spool's next record comes before.
pub fn Merge.next<T: Sortable>(edit self) -> (Size, T)? {
  spec was = old self
  claim identical(@spools, was.spools)
  claim if succeeds and reads_back() and was.is_valid() { @is_valid() }
  claim if succeeds and was.is_valid() and result is some((source, record)) {
    identical(was.waiting_in(source), record)
      and @taken == was.taken.with_item_at(source, was.taken[source] + 1)
      and every other in 0..@taken.size {
        if was.waiting_in(other) is some(waiting) { not waiting.is_before(record) }
      }
  }

  claim if succeeds and was.is_valid() and result is none {
    @taken == was.taken and every source, count in @taken { count == @spools[source].size }
  }

  source = (try @heads.peek()).source
  proof if @is_valid() { root_comes_first(self) }
  spec heads = @heads.items()
  head = if @readers[source].next() is some(record) {
    @heads.replace_first(Head { record, source }, (a, b) => comes_first(a, b))
  } else {
    @heads.pop((a, b) => comes_first(a, b)) else panic("it was just seen")
  }

  prove if reads_back() and was.is_valid() { is_heap(@heads.items(), (a, b) => comes_first(a, b)) }
  prove every other: Int {
    if other != source {
      heads_from(@heads.items(), other) == heads_from(heads, other)
    }
  }

  prove heads_from(@heads.items(), source) - heads_from(heads, source) == @heads.size - heads.size
  @taken = proof_only(with_one_more(@taken, source, @spools))
  (source, take head.record)
}
