// How a kitchen is set up for a game.
import shading { Vec2, vec2 }
import ../rules/wash { Dirt, Wash }
import ./cat { Prank }
import ./furniture { Choice, Supply }

// Each of the `spills` is a jar that has already been knocked to that place. The `pieces` come out
// of the `supply`, and `murk` is in the first bucket's water. With no `plan`, the cat does as she
// likes.
pub data Layout {
  spills: List<(Dirt, Vec2)>,
  pieces: List<(Choice, Vec2)>,
  supply: Supply = Supply {},
  barrels: List<Vec2> = [],
  murk: Wash = Wash {},
  plan: List<Prank>? = none,
}

pub const free_play = Layout {
  spills: [(:yellow_paint, vec2(250, 105)), (:blue_paint, vec2(312, 140))],
  pieces: [(:bucket, vec2(195, 50)), (:chair, vec2(45, 170)), (:chair, vec2(360, 50))],
}
