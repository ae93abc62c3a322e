// All the water and dirt in the kitchen. Other modules can change a Mess only through these
// methods, so its books balance whatever they do.
import ./rinsing
import ./tiles { Cell }
import ./wash { Capacity, Dirt, Wash, total }

pub const strand_count = 56
pub const bucket_count = 3
pub const bucket_capacity = 200_000_000

pub type StrandId = Int where 0 <= it < strand_count
pub type BucketId = Int where 0 <= it < bucket_count

// `silt` is the dirt that has sunk to the bottom of each bucket, where it stays.
pub type Mess {
  pub readonly floor: List<Wash>,
  pub readonly strands: List<Wash>,
  pub readonly buckets: List<Wash>,
  pub readonly silt: List<Wash>,
  pub readonly spilled: Wash,
}
  claim @floor.size == tiles.cell_count and @strands.size == strand_count
  claim @buckets.size == bucket_count and @silt.size == bucket_count
  claim every bucket in @buckets { bucket.water > 0 }
  // Every speck that was ever spilled is on the floor, in the strands or in a bucket.
  claim every kind: Dirt {
    @spilled.dirt(kind)
      == total(@floor, kind) + total(@strands, kind) + total(@buckets, kind) + total(@silt, kind)
  }
  // Only a spill or a fouled bucket changes that total, whatever methods are added later.
  claim every method except [spill, foul] { @spilled == old @spilled }

// The books would still balance if dirt went to the wrong place. So each method also says which
// lists it changes, and uses this to say where.
pub spec fn changed_only_at(before: [Wash], now: [Wash], places: [Int]) -> Bool {
  now.size == before.size and every k in 0..now.size { places.has(k) or now[k] == before[k] }
}

pub spec fn Mess.differs_only_on_floor(self, before: Mess) -> Bool {
  @strands == before.strands and @buckets == before.buckets and @silt == before.silt
}

pub fn Mess.new() -> Mess {
  Mess {
    floor: List.filled(tiles.cell_count, Wash {}),
    strands: List.filled(strand_count, Wash {}),
    buckets: List.filled(bucket_count, Wash { water: bucket_capacity }),
    silt: List.filled(bucket_count, Wash {}),
    spilled: Wash {},
  }
}

// ## The floor

// This and `foul` are the only ways for dirt to enter the kitchen, and there's none for it to
// leave.
pub fn Mess.spill(edit self, cell: Cell, spill: Wash) {
  claim every kind: Dirt {
    @spilled.dirt(kind) == old @spilled.dirt(kind) + spill.dirt(kind)
  }

  claim identical(self, Mess { ..old self, floor: @floor, spilled: @spilled })
  claim changed_only_at(old @floor, @floor, [cell])
  claim @floor[cell].water == old @floor[cell].water + spill.water

  @floor[cell].add(spill)
  @spilled.add(spill)
}

pub fn Mess.flow(edit self, from: Cell, to: Cell, water: Size) {
  require water <= @floor[from].water
  claim identical(self, Mess { ..old self, floor: @floor })
  claim changed_only_at(old @floor, @floor, [from, to])
  claim if from != to {
    @floor[from].water == old @floor[from].water - water
      and @floor[to].water == old @floor[to].water + water
  }

  claim every kind: Dirt { @floor[to].dirt(kind) >= old @floor[to].dirt(kind) }

  runoff = @floor[from].drain(water)
  @floor[to].add(runoff)
}

pub fn Mess.evaporate(edit self, cell: Cell, most: Size) {
  claim identical(self, Mess { ..old self, floor: @floor })
  claim changed_only_at(old @floor, @floor, [cell])
  claim @floor[cell].water == max(old @floor[cell].water - most, 0)

  @floor[cell].water -= min(most, @floor[cell].water)
}

// ## The strands

pub fn Mess.touch(edit self, strand: StrandId, cell: Cell, capacity: Capacity) {
  claim identical(self, Mess { ..old self, floor: @floor, strands: @strands })
  claim changed_only_at(old @floor, @floor, [cell])
  claim changed_only_at(old @strands, @strands, [strand])
  claim wash.is_fair(wash.Touch {
    strand: old @strands[strand],
    cell: old @floor[cell],
    strand_after: @strands[strand],
    cell_after: @floor[cell],
    capacity,
  })

  wash.trade(edit @strands[strand], edit @floor[cell], capacity)
}

pub fn Mess.rinse(edit self, bucket: BucketId, soak: Size) {
  claim identical(self, Mess { ..old self, strands: @strands, buckets: @buckets })
  claim changed_only_at(old @buckets, @buckets, [bucket])
  claim every strand in @strands {
    every kind: Dirt { rinsing.is_as_dirty(strand, @buckets[bucket], kind) }
  }

  // No strand comes out free of a kind of dirt that's still in the water, so long as there was a
  // drop for each.
  claim if soak > 0 and old @buckets[bucket].water > strand_count {
    every strand in @strands {
      strand.water > 0
        and every kind: Dirt { strand.dirt(kind) > 0 or @buckets[bucket].dirt(kind) == 0 }
    }
  }

  // The water doesn't come clean by giving the mop more than its share of the dirt.
  claim rinsing.keeps_its_share(@buckets[bucket], old @buckets[bucket], old @strands)

  rinsing.rinse(edit @strands, edit @buckets[bucket], soak)
}

// Gives each strand this much clean water, from nowhere.
pub fn Mess.dampen(edit self, water: Size) {
  claim identical(self, Mess { ..old self, strands: @strands })
  claim every k, was in old @strands {
    @strands[k].water == was.water + water
      and every kind: Dirt { @strands[k].dirt(kind) == was.dirt(kind) }
  }

  for edit strand in @strands { strand.water += water }
}

// ## The buckets

// Stirs dirt into a bucket's water, and books it as spilled.
pub fn Mess.foul(edit self, bucket: BucketId, murk: Wash) {
  claim every kind: Dirt {
    @spilled.dirt(kind) == old @spilled.dirt(kind) + murk.dirt(kind)
  }

  claim identical(self, Mess { ..old self, buckets: @buckets, spilled: @spilled })
  claim changed_only_at(old @buckets, @buckets, [bucket])

  @buckets[bucket].add(murk)
  @spilled.add(murk)
}

// A hundredth of the dirt in a bucket's water sinks to the bottom.
pub fn Mess.settle(edit self, bucket: BucketId) {
  claim identical(self, Mess { ..old self, buckets: @buckets, silt: @silt })
  claim changed_only_at(old @buckets, @buckets, [bucket])
  claim changed_only_at(old @silt, @silt, [bucket])
  claim @buckets[bucket].water == old @buckets[bucket].water
  claim every kind: Dirt {
    @silt[bucket].dirt(kind) == old @silt[bucket].dirt(kind) + old @buckets[bucket].dirt(kind) / 100
  }

  sunk = Wash.by_kind(0, kind => @buckets[bucket].dirt(kind) / 100)
  @buckets[bucket].remove(sunk)
  @silt[bucket].add(sunk)
}

// The buckets are enchanted too, and make good the water that the floor loses to the air.
pub fn Mess.top_up(edit self, bucket: BucketId, most: Size) {
  spec level = old @buckets[bucket].water
  claim identical(self, Mess { ..old self, buckets: @buckets })
  claim changed_only_at(old @buckets, @buckets, [bucket])
  claim @buckets[bucket].water == max(level, min(level + most, bucket_capacity))

  @buckets[bucket].water += (bucket_capacity - @buckets[bucket].water).clamp(0, most)
}

pub fn Mess.slosh(edit self, bucket: BucketId, cell: Cell, most: Size) {
  claim identical(self, Mess { ..old self, floor: @floor, buckets: @buckets })
  claim changed_only_at(old @floor, @floor, [cell])
  claim changed_only_at(old @buckets, @buckets, [bucket])
  claim @floor[cell].water + @buckets[bucket].water
    == old @floor[cell].water + old @buckets[bucket].water
  claim 0 <= @floor[cell].water - old @floor[cell].water <= most
  claim every kind: Dirt { @floor[cell].dirt(kind) >= old @floor[cell].dirt(kind) }

  splash = @buckets[bucket].drain(min(most, @buckets[bucket].water / 2))
  @floor[cell].add(splash)
}
