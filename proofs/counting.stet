// Lemmas about lists, which mostly count their items.

part of proved

proof fn same_size<T: Exact>(a: [T], b: [T]) {
  require a.all_distinct(item => item), b.all_distinct(item => item)
  require every item in a { b.has(item) }
  require every item in b { a.has(item) }
  claim a.size == b.size

  pigeonhole(a, item => item, b)
  pigeonhole(b, item => item, a)
}

proof fn counted_once(held: [Disk]) {
  require every disk in held { held.count(other => other.id == disk.id) == 1 }
  claim held.map(disk => disk.id).all_distinct(id => id)
}

// If a list doesn't shrink, it can't lose more ids than it gains.
proof fn one_arrival(was: [u32], now: [u32], id: u32) {
  spec left = was.filter(other => not now.has(other))
  spec arrived = now.filter(other => not was.has(other))

  require now.all_distinct(other => other), was.size <= now.size
  require every other in now { other == id or was.has(other) }

  claim left.size <= arrived.size, arrived.size == 0 or arrived == [id]

  pigeonhole(
    now.filter(other => was.has(other)),
    other => other,
    was.filter(other => now.has(other)),
  )
  pigeonhole(arrived, other => other, [id])
}

proof fn replaced_is_no_smaller(was: [u32], now: [u32]) {
  require was.all_distinct(id => id)
  claim if now.filter(id => not was.has(id)).size >= was.filter(id => not now.has(id)).size {
    now.size >= was.size
  }

  pigeonhole(was.filter(id => now.has(id)), id => id, now.filter(id => was.has(id)))
}

proof fn same_rising(a: [u32], b: [u32]) {
  require id_lists.is_rising(a), id_lists.is_rising(b), every id: u32 { a.has(id) == b.has(id) }
  claim a == b
}
