// All the water and dirt in the kitchen. Other modules can change a Mess only through these
// methods, so its books balance whatever they do.
import ./rinsing
import ./tiles { Cell }
import ./wash { Dirt, Room, Wash, total }

pub const strand_count = 56
pub const bucket_count = 3
pub const bucket_capacity = 200_000_000

pub type StrandId = Int where 0 <= it < strand_count
pub type BucketId = Int where 0 <= it < bucket_count

// `silt` is the dirt that has sunk to the bottom of each bucket, where it stays.
pub type Mess {
  pub readonly floor: List<Wash>,
  pub readonly strands: List<Wash>,
  pub readonly buckets: List<Wash>,
  pub readonly silt: List<Wash>,
  pub readonly spilled: Wash,
}
  claim @floor.size == tiles.cell_count and @strands.size == strand_count
  claim @buckets.size == bucket_count and @silt.size == bucket_count
  claim every bucket in @buckets { bucket.water > 0 }
  // Every speck that was ever spilled is on the floor, in the strands or in a bucket.
  claim every kind: Dirt {
    @spilled.dirt(kind)
      == total(@floor, kind) + total(@strands, kind) + total(@buckets, kind) + total(@silt, kind)
  }

pub fn Mess.new() -> Mess {
  Mess {
    floor: List.filled(tiles.cell_count, Wash {}),
    strands: List.filled(strand_count, Wash {}),
    buckets: List.filled(bucket_count, Wash { water: bucket_capacity }),
    silt: List.filled(bucket_count, Wash {}),
    spilled: Wash {},
  }
}

// ## The floor

// This is the only way for dirt to enter the kitchen, and there's no way for it to leave.
pub fn Mess.spill(edit self, cell: Cell, spill: Wash) {
  claim every kind: Dirt {
    @spilled.dirt(kind) == old @spilled.dirt(kind) + spill.dirt(kind)
  }

  @floor[cell].add(spill)
  @spilled.add(spill)
}

pub fn Mess.flow(edit self, from: Cell, to: Cell, water: Size) {
  require water <= @floor[from].water
  claim @spilled == old @spilled

  runoff = @floor[from].drain(water)
  @floor[to].add(runoff)
}

pub fn Mess.evaporate(edit self, cell: Cell, most: Size) {
  claim @spilled == old @spilled

  @floor[cell].water -= min(most, @floor[cell].water)
}

// ## The strands

pub fn Mess.touch(edit self, strand: StrandId, cell: Cell, room: Room) {
  claim @spilled == old @spilled

  wash.trade(edit @strands[strand], edit @floor[cell], room)
}

pub fn Mess.rinse(edit self, bucket: BucketId, soak: Size) {
  claim @spilled == old @spilled
  claim every strand in @strands {
    every kind: Dirt { rinsing.is_as_dirty(strand, @buckets[bucket], kind) }
  }

  rinsing.rinse(edit @strands, edit @buckets[bucket], soak)
}

// ## The buckets

// A hundredth of the dirt in a bucket's water sinks to the bottom.
pub fn Mess.settle(edit self, bucket: BucketId) {
  claim @spilled == old @spilled

  sunk = Wash.by_kind(0, kind => @buckets[bucket].dirt(kind) / 100)
  @buckets[bucket].remove(sunk)
  @silt[bucket].add(sunk)
}

// The buckets are enchanted too, and make good the water that the floor loses to the air.
pub fn Mess.top_up(edit self, bucket: BucketId, most: Size) {
  claim @spilled == old @spilled

  @buckets[bucket].water += (bucket_capacity - @buckets[bucket].water).clamp(0, most)
}

pub fn Mess.slosh(edit self, bucket: BucketId, cell: Cell, most: Size) {
  claim @spilled == old @spilled

  splash = @buckets[bucket].drain(min(most, @buckets[bucket].water / 2))
  @floor[cell].add(splash)
}
