// The six jobs, from easy to hard. If you change one, jobs.tests says whether it's still fair.
import shading { vec2 }
import ../rules/inspection { Terms }
import ../rules/tiles
import ../rules/wash { Wash }
import ./cat { Prank }
import ./furniture { Choice, Supply }
import ./kitchen { Kitchen }
import ./layout { Layout, free_play }

// Stars are saved under these names. `first_choice` is chosen for the player as the job opens.
pub table Job | label: Str           | first_choice: Choice {
  morning     | "First Morning"      | :bucket
  foul_water  | "Yesterday's Water"  | :bucket
  delivery    | "The Cider Delivery" | :bucket
  cooks_place | "The Cook's Place"   | :chair
  corners     | "Rolling Jars"       | :chair
  feast       | "The Midnight Feast" | :chair
}

pub table brief(job: Job) -> Str {
  :morning     => "Set down buckets near the spills."
  :foul_water  => "Swap that foul bucket for a fresh one."
  :delivery    => "Barrels won't budge, but buckets will."
  :cooks_place => "Guard the cook's tiles with chairs."
  :corners     => "Stop jars rolling into the corners."
  :feast       => "Guard three places with too few chairs."
}

pub fn Job.next(self) -> Job? { Job.all.get(Int(self) + 1) }

// The cat has a plan in every job, so the seed decides nothing.
pub fn Job.set_up(self) -> Kitchen { Kitchen(0, layout: @layout(), terms: @terms()) }

pub fn Job.terms(self) -> Terms {
  match self {
    :morning => Terms { seconds: 60, goals: [60, 65, 69] }
    :foul_water => Terms { seconds: 75, goals: [60, 63, 66] }
    :delivery => Terms { seconds: 90, goals: [58, 65, 71] }
    :cooks_place => Terms { seconds: 90, goals: [59, 63, 67], guarded: block(6, 0, 1, 3) }
    :corners => {
      guarded = block(0, 5, 2, 2) + block(11, 5, 2, 2)
      Terms { seconds: 120, goals: [66, 72, 77], guarded }
    }
    :feast => {
      guarded = block(6, 1, 1, 2) + block(0, 5, 1, 2) + block(12, 5, 1, 2)
      Terms { seconds: 180, goals: [60, 65, 70], guarded }
    }
  }
}

// A rectangle of tiles, from its far left corner.
fn block(column: Size, row: Size, across: Size, down: Size) -> List<Size> {
  List.filled_by(across * down, k => (row + k / across) * tiles.across + column + k % across)
}

fn Job.layout(self) -> Layout {
  match self {
    :morning => Layout { ..free_play, plan: [Prank(:jam, 110, 90), Prank(:soot, 90, 120)] }
    :foul_water => Layout {
      spills: [(:jam, vec2(120, 120)), (:blue_paint, vec2(280, 80))],
      pieces: [(:bucket, vec2(205, 85)), (:chair, vec2(30, 45))],
      supply: Supply { chairs: 2, buckets: 2 },
      murk: Wash { jam: 40_000_000, soot: 160_000_000 },
      plan: [Prank(:yellow_paint, 250, 130), Prank(:jam, 140, 80)],
    }
    :delivery => Layout {
      spills: [(:jam, vec2(90, 70)), (:blue_paint, vec2(320, 60))],
      pieces: [(:bucket, vec2(30, 185))],
      supply: Supply { chairs: 2, buckets: 2 },
      barrels: [
        vec2(235, 20), vec2(235, 52), vec2(235, 84), vec2(235, 116), vec2(130, 185), vec2(98, 190),
      ],
      plan: [Prank(:yellow_paint, 310, 90), Prank(:soot, 80, 80), Prank(:blue_paint, 325, 100)],
    }
    :cooks_place => Layout {
      spills: [(:jam, vec2(85, 50)), (:blue_paint, vec2(320, 50))],
      pieces: [(:bucket, vec2(195, 185)), (:chair, vec2(30, 185)), (:chair, vec2(360, 185))],
      supply: Supply { chairs: 5, buckets: 3 },
      plan: [Prank(:soot, 70, 70), Prank(:yellow_paint, 305, 75), Prank(:jam, 90, 60)],
    }
    :corners => Layout {
      spills: [(:soot, vec2(90, 70)), (:yellow_paint, vec2(230, 70))],
      pieces: [(:bucket, vec2(160, 40))],
      supply: Supply { chairs: 2, buckets: 2 },
      barrels: [vec2(285, 192), vec2(285, 160), vec2(105, 192), vec2(105, 160)],
      plan: [
        Prank(:jam, 150, 90), Prank(:blue_paint, 332, 108), Prank(:soot, 58, 108),
        Prank(:yellow_paint, 240, 80),
      ],
    }
    :feast => Layout {
      spills: [(:jam, vec2(85, 95)), (:blue_paint, vec2(315, 95))],
      pieces: [(:bucket, vec2(255, 130))],
      supply: Supply { chairs: 3, buckets: 3 },
      barrels: [vec2(195, 20), vec2(195, 190), vec2(285, 192), vec2(105, 192)],
      murk: Wash { soot: 120_000_000, blue_paint: 60_000_000 },
      plan: [
        Prank(:yellow_paint, 290, 60), Prank(:soot, 90, 60), Prank(:blue_paint, 332, 108),
        Prank(:jam, 110, 70), Prank(:soot, 58, 108), Prank(:yellow_paint, 295, 80),
      ],
    }
  }
}
