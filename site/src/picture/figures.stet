// Puts everything that stands in the kitchen into one sketch.
import shading { Rgb, srgb }
import ../rules/inspection { Verdict }
import ../world/cat { Cat }
import ../world/furniture { Piece }
import ../world/jars { Jar }
import ../world/kitchen { Kitchen }
import ./backdrop
import ./cat_figure
import ./cook_figure
import ./furniture_figure
import ./jar_figure
import ./light { Light }
import ./magic
import ./marks
import ./mop_figure
import ./sketch { Sketch }

const hand_color: Rgb = srgb(0x2a6f64)

pub fn sketch_of(kitchen: Kitchen, light: Light, shows_dirt: Bool) -> Sketch {
  var sketch = Sketch()
  backdrop.add(edit sketch, light)
  cat_figure.add(edit sketch, kitchen.cat, light.time)
  if kitchen.terms is some(terms) {
    for tile in terms.guarded { marks.add_guarded(edit sketch, tile) }
  }

  if kitchen.is_spill_coming() {
    jar_figure.add_target(edit sketch, kitchen.cat.prey, kitchen.cat.aim, light.time)
  }

  magic.add_goal(edit sketch, kitchen.mop, light.time)
  add_hand(edit sketch, kitchen, light.time)
  for (_, figure) in far_to_near(kitchen) {
    match figure {
      :mop => mop_figure.add(edit sketch, kitchen.mop, kitchen.mess, light)
      :cook(verdict) => cook_figure.add(edit sketch, verdict, light.time)
      :jar(jar) => jar_figure.add(edit sketch, jar, tilt_of(jar, kitchen.cat))
      :piece(piece) => furniture_figure.add(edit sketch, piece, kitchen.mess)
    }
  }

  // These go over the furniture, which could hide a whole tile.
  if shows_dirt {
    for tile in kitchen.score.dirty_tiles() { marks.add_dirty(edit sketch, tile) }
  }

  if kitchen.verdict is some(verdict) {
    for tile in verdict.spoiled { marks.add_spoiled(edit sketch, tile, light.time) }
  }

  magic.add_sparks(edit sketch, kitchen, light.time)
  sketch
}

// Rings the piece that a press would pick up, or else the spot that the hand is over.
fn add_hand(edit sketch: Sketch, kitchen: Kitchen, time: F32) {
  if kitchen.hand.piece(kitchen.furniture) is some(index) {
    if not kitchen.furniture.pieces[index].is_players() { return }
    sketch.add_dashed_ring(kitchen.furniture.pieces[index].at, 21, hand_color, 0.9, time)
  } else if kitchen.hand.is_over_tiles() and kitchen.hand.at is some(at) {
    sketch.add_dashed_ring(at, furniture.radius, hand_color, 0.5, time)
  }
}

type Figure = mop | piece(Piece) | jar(Jar) | cook(Verdict)

fn far_to_near(kitchen: Kitchen) -> List<(F32, Figure)> {
  // A mop that's hopping into a bucket is drawn over it, even if it comes from behind.
  var figures: List<(F32, Figure)> = [(kitchen.mop.head.at.y + kitchen.mop.height(), :mop)]
  for piece in kitchen.furniture.pieces { figures.push((piece.at.y, :piece(piece))) }
  for jar in kitchen.jars { figures.push((jar.at.y, :jar(jar))) }
  if kitchen.verdict is some(verdict) { figures.push((cook_figure.feet.y, :cook(verdict))) }
  figures.sorted_by(((depth, _)) => depth)
}

fn tilt_of(jar: Jar, cat: Cat) -> F32 {
  if cat.mood is :teasing and cat.prey == jar.kind {
    cat_figure.paw_stretch(cat).powi(3) * cat.facing * 0.25
  } else {
    0
  }
}
