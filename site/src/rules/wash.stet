// Water, and the dirt that's in it. A cell of the floor, a strand and a bucket each hold one Wash.
// Amounts are whole numbers, so that nothing is lost to rounding when some moves between them.

// Dirt lags behind water that runs off, as though `cling` more units of water had stayed put.
pub table Dirt | label: Str     | cling: Size {
  jam          | "Jam"          | 700
  soot         | "Soot"         | 150
  blue_paint   | "Blue paint"   | 400
  yellow_paint | "Yellow paint" | 400
}

// For scale, a cell that has just been mopped has about 1,000 units of water.
pub data Wash {
  water: Size = 0,
  jam: Size = 0,
  soot: Size = 0,
  blue_paint: Size = 0,
  yellow_paint: Size = 0,
}

pub inline fn Wash.by_kind(water: Size, amount: fn(Dirt) -> Size) -> Wash {
  Wash {
    water,
    jam: amount(:jam),
    soot: amount(:soot),
    blue_paint: amount(:blue_paint),
    yellow_paint: amount(:yellow_paint),
  }
}

pub fn Wash.dirt(self, kind: Dirt) -> Size {
  match kind {
    :jam => @jam
    :soot => @soot
    :blue_paint => @blue_paint
    :yellow_paint => @yellow_paint
  }
}

// All of its dirt, of whatever kind.
pub fn Wash.grime(self) -> Int { @jam + @soot + @blue_paint + @yellow_paint }

pub spec fn total(washes: [Wash], kind: Dirt) -> Int { washes.sum(one => one.dirt(kind)) }

pub spec fn is_part_of(part: Wash, whole: Wash) -> Bool {
  part.water <= whole.water and every kind: Dirt { part.dirt(kind) <= whole.dirt(kind) }
}

pub fn Wash.add(edit self, more: Wash) {
  claim @water == old @water + more.water
  claim every kind: Dirt { @dirt(kind) == old @dirt(kind) + more.dirt(kind) }

  @water += more.water
  @jam += more.jam
  @soot += more.soot
  @blue_paint += more.blue_paint
  @yellow_paint += more.yellow_paint
}

pub fn Wash.remove(edit self, part: Wash) {
  proved require is_part_of(part, self)
  claim @water == old @water - part.water
  claim every kind: Dirt { @dirt(kind) == old @dirt(kind) - part.dirt(kind) }

  @water -= part.water
  @jam -= part.jam
  @soot -= part.soot
  @blue_paint -= part.blue_paint
  @yellow_paint -= part.yellow_paint
}

// The water that left took no more than its share of each kind of dirt, and no less than its share
// of what doesn't cling, to within a speck.
spec fn lost_its_share(before: Wash, after: Wash) -> Bool {
  every kind: Dirt {
    (water, dirt) = (before.water - after.water, before.dirt(kind) - after.dirt(kind))
    dirt * before.water <= before.dirt(kind) * water < (dirt + 1) * (before.water + kind.cling)
  }
}

// Takes out some water, with the dirt that it carries along.
pub fn Wash.drain(edit self, water: Size) -> Wash {
  proved require water <= @water
  claim result.water == water and @water == old @water - water
  claim every kind: Dirt { @dirt(kind) + result.dirt(kind) == old @dirt(kind) }
  claim lost_its_share(old self, self)

  runoff = Wash.by_kind(water, kind => @dirt(kind) * water / (@water + kind.cling))
  @remove(runoff)
  runoff
}

// How many cells' worth of water a strand holds when it's just as wet as they are. Squeezing a
// strand lowers that, which makes it wetter.
pub type Capacity = Int where 1 <= it <= 10_000

// A strand and a cell, before and after they touch.
pub spec data Touch {
  strand: Wash,
  cell: Wash,
  strand_after: Wash,
  cell_after: Wash,
  capacity: Capacity,
}

pub spec fn is_fair(touch: Touch) -> Bool {
  touch.balances()
    and touch.goes_to_the_drier()
    and touch.moves_water_unless_nearly_even()
    and touch.carries_dirt()
}

// Whatever one of them loses, the other gains.
spec fn Touch.balances(self) -> Bool {
  @strand_after.water + @cell_after.water == @strand.water + @cell.water and every kind: Dirt {
    @strand_after.dirt(kind) + @cell_after.dirt(kind) == @strand.dirt(kind) + @cell.dirt(kind)
  }
}

// Neither water nor dirt goes from the drier to the wetter, and the drier never ends up the wetter.
spec fn Touch.goes_to_the_drier(self) -> Bool {
  if @cell.water * @capacity > @strand.water {
    is_part_of(@cell_after, @cell) and @cell_after.water * @capacity >= @strand_after.water
  } else {
    is_part_of(@cell, @cell_after) and @cell_after.water * @capacity <= @strand_after.water
  }
}

spec fn Touch.moves_water_unless_nearly_even(self) -> Bool {
  (@cell.water * @capacity - @strand.water).abs() < 4 * @capacity
    or @cell_after.water != @cell.water
}

spec fn Touch.carries_dirt(self) -> Bool {
  if @cell.water * @capacity > @strand.water {
    lost_its_share(@cell, @cell_after)
  } else {
    lost_its_share(@strand, @strand_after)
  }
}

// A strand touches a cell, and the wetter of the two gives half of what would make them even.
pub fn trade(edit strand: Wash, edit cell: Wash, capacity: Capacity) {
  claim is_fair(Touch {
    strand: old strand,
    cell: old cell,
    strand_after: strand,
    cell_after: cell,
    capacity,
  })

  surplus = cell.water * capacity - strand.water
  if surplus > 0 {
    strand.add(cell.drain(surplus / (2 * capacity + 2)))
  } else {
    cell.add(strand.drain(-surplus / (2 * capacity + 2)))
  }
}
