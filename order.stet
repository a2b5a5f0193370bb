// A Map remembers the order in which its keys came, and is saved in that order. Sorting hides it.

must not panic

pub fn sorted_by_key<K: Key + Ordered + Copy, V: Equal + Copy>(take map: Map<K, V>) -> Map<K, V> {
  claim result == old map and is_sorted_by_key(result)

  // Most of a plan's categories may have little or nothing in them.
  if map.size <= 1 { return map }

  var sorted = Map<K, V>()
  sorted.reserve(map.size)
  var pairs = map.into_list()
  pairs.sort_by(pair => pair.0)
  spec all = pairs
  prove every i in 0..all.size {
    every j in 0..i { all[j].0 < all[i].0 }
  }

  for at, (key, value) in take pairs {
    invariant sorted.size == at
    invariant every i in 0..at {
      sorted.entry_list()[i].key == all[i].0 and identical(sorted.entry_list()[i].value, all[i].1)
    }

    sorted.put(key, value)
  }

  sorted
}

pub spec fn is_sorted_by_key<K: Key + Ordered + Copy, V: Copy>(map: Map<K, V>) -> Bool {
  map.keys().strictly_sorted((a, b) => a < b)
}

// Equal Maps have only one sorted order.
pub proof fn keys_line_up<K: Key + Ordered + Copy, V: Equal + Copy>(a: Map<K, V>, b: Map<K, V>) {
  require a == b and is_sorted_by_key(a) and is_sorted_by_key(b)
  claim a.size == b.size and every i in 0..a.size {
    a.entry_list()[i].key == b.entry_list()[i].key
      and a.entry_list()[i].value == b.entry_list()[i].value
  }

  same_members_sorted(a.keys(), b.keys(), (x, y) => x < y)
}
