// Takes an item out of a Set, and keeps the others in their order.
//
// A caller's release may prove this again for its own members, and those proofs are sensitive to
// the steps here. So run slow/release.sh after any change.

pub fn remove_in_order<T: Key + Copy + Owned>(edit set: Set<T>, at: Size) {
  require at < set.size
  claim identical(set.keys(), (old set).keys().without(at))
  claim every other: T {
    if (old set).position(other) is some(was) and was != at {
      set.position(other) == if was < at { was } else { was - 1 }
    } else {
      not set.has(other)
    }
  } by {
    // Ints and Texts don't need this, but a caller's proof for optionals or arrays does.
    positions_close_up(old set, set, at, other)
  }

  // `retain` rebuilds the whole set, which the last item doesn't need.
  item = copy set.key_at(at)
  if at == set.size - 1 {
    set.swap_remove(item)
  } else {
    set.retain(other => other != item)
    proof filter_drops_one((old set).keys(), at, other => other != item)
  }

  prove identical(set.keys(), (old set).keys().without(at))
}

pub proof fn filter_drops_one<T: Exact>(items: [T], at: Int, keep: fn(T) -> Bool) {
  require 0 <= at < items.size and every i, item in items { keep(item) == (i != at) }
  claim identical(items.filter(keep), items.without(at))
}

proof fn positions_close_up<T: Key + Copy + Owned>(
  before: Set<T>,
  after: Set<T>,
  at: Int,
  other: T,
) {
  require 0 <= at < before.size and identical(after.keys(), before.keys().without(at))
  claim if before.position(other) is some(was) and was != at {
    after.position(other) == if was < at { was } else { was - 1 }
  } else {
    not after.has(other)
  }

  // Ints and Texts don't need these steps, but other kinds of item do.
  if before.position(other) is some(was) and was != at {
    spec now = if was < at { was } else { was - 1 }
    prove identical(after.key_at(now), before.key_at(was))
    prove after.position(after.key_at(now)) == now
  }

  // The same, the other way round.
  if after.position(other) is some(now) {
    spec was = if now < at { now } else { now + 1 }
    prove identical(after.key_at(now), before.key_at(was))
    prove before.position(before.key_at(was)) == was
  }
}
