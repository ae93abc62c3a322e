// The chairs, buckets and barrels that stand on the floor. Each one fills a circle that the mop
// can't enter.
import shading { Vec2, direction, sqrt, vec2 }
import ../rules/mess { BucketId, bucket_count }
import ../rules/patches { Patch }
import ../rules/tiles

pub const radius: F32 = 15
pub const water_height: F32 = 15

// The mop needs this much room on each side of it. It's more than half of a patch's diagonal, so no
// part of an open patch is out of reach under a chair.
const clearance: F32 = 8

// What a piece is. All three block the way alike.
pub type Kind = chair | bucket(BucketId) | barrel

pub data Piece { at: Vec2, kind: Kind }

// The player can move chairs and buckets. A barrel is part of the job, and stays where it is.
pub fn Piece.is_players(self) -> Bool { @kind is not :barrel }

pub fn Piece.bucket(self) -> BucketId? {
  if @kind is :bucket(bucket) { bucket } else { none }
}

// What the player can choose to bring out.
pub table Choice | label: Str {
  chair          | "Chair"
  bucket         | "Bucket"
}

// How many of each the player has, counting those that are on the floor.
pub data Supply { chairs: Size = 8, buckets: Size = bucket_count } where buckets <= bucket_count

// `is_open` says of each patch whether there's room for the mop on it.
pub type Furniture {
  pub readonly pieces: List<Piece>,
  pub readonly is_open: List<Bool>,
  supply: Supply,
}
  // It's never out of date, however the pieces are rearranged.
  claim @is_open.size == patches.count
    and every patch: Patch { @is_open[patch] == has_room(@pieces, patch) }
  // No two pieces share one bucket's water. The buckets are numbered as they come out.
  claim @pieces.filter_map(piece => piece.bucket())
    == range_list(0, @pieces.count(piece => piece.kind is :bucket(_)))
  // Nothing moves a barrel, takes one away or adds one, or changes the supply.
  claim every method {
    identical(@barrels(), old @barrels()) and @supply == old @supply
  }

pub spec fn Furniture.barrels(self) -> [Piece] { @pieces.filter(piece => piece.kind is :barrel) }

// No piece's center is within 23 cells of the patch's: 15 for the piece, and 8 for the mop.
spec fn has_room(pieces: [Piece], patch: Patch) -> Bool {
  every piece in pieces {
    (piece.at - patches.center(patch)).length_squared() >= F32(23).powi(2)
  }
}

pub fn Furniture.new(supply: Supply = Supply {}, barrels: [Vec2] = []) -> Furniture {
  pieces = barrels.map(at => Piece { at, kind: :barrel })
  Furniture { is_open: open_patches(pieces), pieces, supply }
}

pub fn Furniture.spare(self, choice: Choice) -> Int {
  match choice {
    :chair => @supply.chairs - @pieces.count(piece => piece.kind is :chair)
    :bucket => @supply.buckets - @pieces.count(piece => piece.kind is :bucket(_))
  }
}

// The nearest bucket that the mop could hop into from this patch.
pub fn Furniture.bucket_beside(self, patch: Patch) -> BucketId? {
  (center, reach) = (patches.center(patch), radius + clearance + patches.size)
  beside =
    @pieces.filter(piece => piece.kind is :bucket(_) and (piece.at - center).length() < reach)
  beside.min_by(piece => (piece.at - center).length())?.bucket()
}

pub spec fn Furniture.has_bucket_at(self, bucket: BucketId, place: Vec2) -> Bool {
  any piece in @pieces { piece.kind == :bucket(bucket) and piece.at == place }
}

pub fn Furniture.place_of(self, bucket: BucketId) -> Vec2 {
  @pieces.first_where(piece => piece.kind == :bucket(bucket))?.at
    else panic("that bucket isn't out")
}

// Slides a point out of any piece that it's within `margin` of.
pub fn Furniture.push_out(self, point: Vec2, margin: F32) -> Vec2 {
  var pushed = point
  for piece in @pieces {
    away = pushed - piece.at
    if away.length_squared() < (radius + margin).powi(2) {
      pushed = piece.at + (away.normalize() else vec2(0, -1)) * (radius + margin)
    }
  }

  tiles.keep_inside(pushed, margin)
}

// ## Rearranging

// Returns the new piece's place in the list, or none if there are no more of its kind.
pub fn Furniture.add(edit self, choice: Choice, near: Vec2, mop_at: Vec2) -> Size? {
  if @spare(choice) == 0 { return none }
  kind: Kind = match choice {
    :chair => :chair
    :bucket => :bucket(@supply.buckets - @spare(choice))
  }

  @pieces.push(Piece { at: try free_spot(near, @pieces, mop_at), kind })
  @is_open = open_patches(@pieces)
  @pieces.size - 1
}

pub fn Furniture.move(edit self, index: Size, near: Vec2, mop_at: Vec2) {
  if not @pieces[index].is_players() { return }
  others = @pieces[..index] + @pieces[index + 1..]
  @pieces[index].at = free_spot(near, others, mop_at) else return
  @is_open = open_patches(@pieces)
}

// Only a chair can be put away. A bucket's dirt would leave the kitchen with it.
pub fn Furniture.put_away(edit self, index: Size) {
  if @pieces[index].kind is not :chair { return }
  _ = @pieces.remove(index)
  @is_open = open_patches(@pieces)
}

fn open_patches(pieces: [Piece]) -> List<Bool> {
  List.filled_by(patches.count, patch => is_clear(patches.center(patch), pieces, clearance))
}

fn is_clear(point: Vec2, pieces: [Piece], margin: F32) -> Bool {
  pieces.all(piece => (piece.at - point).length_squared() >= (radius + margin).powi(2))
}

// Turning by this much each time spreads points evenly around a center.
const golden_angle: F32 = 2.39996

// Searches outward in a spiral for somewhere that a piece would fit.
fn free_spot(near: Vec2, others: [Piece], mop_at: Vec2) -> Vec2? {
  start = tiles.keep_inside(near, radius)
  for k in 0..2000 {
    spot = tiles.keep_inside(start + direction(F32(k) * golden_angle) * (2 * sqrt(F32(k))), radius)
    if is_clear(spot, others, radius) and (spot - mop_at).length() >= 2 * radius + 1 { return spot }
  }

  none
}
