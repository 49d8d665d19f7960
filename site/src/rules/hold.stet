import ./menu { Good }

// A ship's hold, or a warehouse. Other files can't write its fields, so these functions are all
// that has to keep its claim.
pub type Hold { pub readonly capacity: Size, crumbs: Map<Good, Size> = Map() }
  // Cargo is counted in whole crumbs, and never exceeds the hold.
  claim @crumbs.values().sum() <= @capacity

pub fn Hold.new(capacity: Size) -> Hold { Hold { capacity } }

pub fn Hold.count(self, good: Good) -> Int { @crumbs.get(good) else 0 }
pub fn Hold.total(self) -> Int { @crumbs.values().sum() }
pub fn Hold.room(self) -> Int { @capacity - @total() }
pub fn Hold.goods(self) -> List<Good> { Good.all.filter(good => @count(good) > 0) }

// Puts one crumb in, and returns false if there's no room for it.
pub fn Hold.load(edit self, good: Good) -> Bool {
  claim result == (old @total() < @capacity) and @capacity == old @capacity
  claim if result { @count(good) == old @count(good) + 1 } else { identical(self, old self) }
  claim every other: Good { other == good or @count(other) == (old self).count(other) }

  if @room() == 0 { return false }
  @crumbs[good] = @count(good) + 1
  true
}

// Takes one crumb out, and returns false if there's none of that good.
pub fn Hold.unload(edit self, good: Good) -> Bool {
  claim result == (old @count(good) > 0) and @capacity == old @capacity
  claim if result { @count(good) == old @count(good) - 1 } else { identical(self, old self) }
  claim every other: Good { other == good or @count(other) == (old self).count(other) }

  if @count(good) == 0 { return false }
  @crumbs[good] = @count(good) - 1
  true
}

// Hands one crumb over to another hold, and returns false if that can't be done.
pub fn Hold.transfer(edit self, good: Good, edit other: Hold) -> Bool {
  claim result == (old @count(good) > 0 and old other.room() > 0)
  claim @count(good) + other.count(good) == old @count(good) + old other.count(good)
  claim every it: Good {
    it == good or (@count(it) == (old self).count(it) and other.count(it) == (old other).count(it))
  }

  claim @capacity == old @capacity and other.capacity == old other.capacity

  @count(good) > 0 and other.load(good) and @unload(good)
}

pub fn Hold.resize(edit self, capacity: Size) {
  proved require capacity >= @crumbs.values().sum()

  @capacity = capacity
}

pub spec fn Hold.has_cargo_of(self, other: Hold) -> Bool { identical(@crumbs, other.crumbs) }

pub spec fn Hold.has_all_of(self, other: Hold) -> Bool {
  every good: Good { @count(good) >= other.count(good) }
}

pub spec fn Hold.differs_only_in(self, good: Good, other: Hold) -> Bool {
  every it: Good { it == good or @count(it) == other.count(it) }
}
