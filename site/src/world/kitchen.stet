// The whole world. It knows nothing of the page or the GPU.
import shading { vec2 }
import ../rules/mess { Mess }
import ../rules/wash { Wash }
import ./furniture { Furniture }
import ./mop { Mop }
import ./puddles

pub type Kitchen {
  pub readonly mess: Mess,
  pub readonly mop: Mop,
  pub readonly furniture: Furniture,
  pub readonly ticks: Size = 0,
}

pub fn Kitchen.new() -> Kitchen {
  var mess = Mess()
  puddles.pour(edit mess, vec2(110, 100), 20, Wash { water: 5000, jam: 40_000 })
  puddles.pour(edit mess, vec2(270, 130), 20, Wash { water: 9000, blue_paint: 40_000 })
  puddles.pour(edit mess, vec2(300, 110), 16, Wash { water: 9000, yellow_paint: 40_000 })
  puddles.pour(edit mess, vec2(45, 45), 16, Wash { soot: 40_000 })
  mess.rinse(0, mop.soak)
  start = vec2(185, 125)
  var furniture = Furniture()
  _ = furniture.add(:bucket, vec2(195, 50), start)
  _ = furniture.add(:chair, vec2(45, 170), start)
  _ = furniture.add(:chair, vec2(350, 60), start)
  Kitchen { mess, mop: Mop(start), furniture }
}

pub fn Kitchen.step(edit self) {
  @ticks += 1
  @mop.step(edit @mess, @furniture)
  puddles.step(edit @mess, @ticks)
}
