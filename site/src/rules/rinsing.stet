// Rinsing: the strands empty into a bucket, and each comes out holding some of the mixture.
import ./wash { Dirt, Wash }

// Whether `one` has at least as much of this dirt for each unit of its water as `other` has.
pub spec fn is_as_dirty(one: Wash, other: Wash, kind: Dirt) -> Bool {
  one.dirt(kind) * other.water >= other.dirt(kind) * one.water
}

// Whether `left` would be as dirty as `mixed` if it had this many more specks.
spec fn is_nearly_as_dirty(left: Wash, mixed: Wash, kind: Dirt, specks: Int) -> Bool {
  (left.dirt(kind) + specks) * mixed.water >= mixed.dirt(kind) * left.water
}

// The water that's left has its share of the bucket's and the strands' dirt, less at most a speck
// for each strand.
pub spec fn keeps_its_share(left: Wash, bucket: Wash, strands: [Wash]) -> Bool {
  every kind: Dirt {
    (left.dirt(kind) + strands.size) * (bucket.water + water_in(strands))
      >= (bucket.dirt(kind) + wash.total(strands, kind)) * left.water
  }
}

spec fn water_in(strands: [Wash]) -> Int { strands.sum(strand => strand.water) }

// Each strand comes out with `soak` units of water. If there isn't enough for that, the strands and
// the bucket share what there is equally.
pub fn rinse(edit strands: List<Wash>, edit bucket: Wash, soak: Size) {
  proved require bucket.water > 0
  claim bucket.water > 0 and strands.size == old strands.size
  claim bucket.water + water_in(strands) == old bucket.water + water_in(old strands)
  claim every kind: Dirt {
    bucket.dirt(kind) + wash.total(strands, kind)
      == old bucket.dirt(kind) + wash.total(old strands, kind)
  }

  claim every strand in strands {
    every kind: Dirt { is_as_dirty(strand, bucket, kind) }
  }

  // That's true of any strand that's dry, however clean it is, so none may be left dry.
  claim if soak > 0 and old bucket.water + water_in(old strands) > strands.size {
    every strand in strands { strand.water > 0 }
  }

  // It's also true if one strand takes all the dirt, and leaves the water and the rest spotless.
  claim keeps_its_share(bucket, old bucket, old strands)

  spec before = bucket
  for at, strand in strands {
    invariant bucket.water > 0 and bucket.water == before.water + water_in(strands[..at])
    invariant every kind: Dirt {
      bucket.dirt(kind) == before.dirt(kind) + wash.total(strands[..at], kind)
    }

    bucket.add(strand)
  }

  strands = share_out(edit bucket, strands.size, soak)
}

fn share_out(edit bucket: Wash, count: Size, soak: Size) -> List<Wash> {
  proved require bucket.water > 0
  claim bucket.water > 0 and result.size == count
  claim bucket.water + water_in(result) == old bucket.water
  claim every kind: Dirt {
    bucket.dirt(kind) + wash.total(result, kind) == old bucket.dirt(kind)
  }

  claim every share in result {
    every kind: Dirt { is_as_dirty(share, bucket, kind) }
  }

  claim every share in result { share.water == min(soak, old bucket.water / (count + 1)) }
  claim every kind: Dirt { is_nearly_as_dirty(bucket, old bucket, kind, count) }

  ration = min(soak, bucket.water / (count + 1))
  var shares = List<Wash>()
  for given in 0..count {
    invariant bucket.water > (count - given) * ration
    invariant every kind: Dirt { is_nearly_as_dirty(bucket, old bucket, kind, given) }

    shares.push(scoop(edit bucket, ration))
  }

  shares
}

// The dirt is rounded up. If it were rounded down, a strand could come out a speck cleaner than the
// water that's left.
fn scoop(edit bucket: Wash, water: Size) -> Wash {
  proved require water < bucket.water
  claim result.water == water and bucket.water == old bucket.water - water
  claim every kind: Dirt {
    bucket.dirt(kind) + result.dirt(kind) == old bucket.dirt(kind)
  }

  claim every kind: Dirt {
    is_as_dirty(result, bucket, kind) and is_as_dirty(old bucket, bucket, kind)
  }

  claim every kind: Dirt { is_nearly_as_dirty(bucket, old bucket, kind, 1) }

  share = Wash.by_kind(water, kind => share_of(bucket.dirt(kind), water, bucket.water))
  bucket.remove(share)
  share
}

fn share_of(amount: Size, part: Size, whole: Size) -> Size {
  proved require part < whole
  claim result <= amount and result * whole >= amount * part > (result - 1) * whole

  (amount * part + whole - 1) / whole
}
