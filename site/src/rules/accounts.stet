// The books that the player sees, which are kept in spoonfuls.
import fields
import ./mess { Mess }
import ./wash { Dirt, total }

const spoonful = 400_000

pub data Account { kind: Dirt, floor: Int, mop: Int, buckets: Int, spilled: Int }
pub Account is fields.Fields

// Rounding the running totals, and not each place's own, keeps the figures adding up.
pub fn of(mess: Mess, kind: Dirt) -> Account {
  claim result.kind == kind
  claim result.floor + result.mop + result.buckets == result.spilled
  claim is_about(result.floor, total(mess.floor, kind))
  claim is_about(result.mop, total(mess.strands, kind))
  claim is_about(result.buckets, total(mess.buckets, kind) + total(mess.silt, kind))

  on_floor = mess.floor.sum(cell => cell.dirt(kind))
  with_mop = on_floor + mess.strands.sum(strand => strand.dirt(kind))
  with_buckets =
    with_mop + mess.buckets.sum(water => water.dirt(kind)) + mess.silt.sum(silt => silt.dirt(kind))
  Account {
    kind,
    floor: on_floor / spoonful,
    mop: with_mop / spoonful - on_floor / spoonful,
    buckets: with_buckets / spoonful - with_mop / spoonful,
    spilled: mess.spilled.dirt(kind) / spoonful,
  }
}

spec fn is_about(spoonfuls: Int, amount: Int) -> Bool {
  (spoonfuls * spoonful - amount).abs() < spoonful
}
