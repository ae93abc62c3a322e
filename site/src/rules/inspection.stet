// How the cook judges a job.
import ./tiles

pub type Stars = Int where 0 <= it <= 3

// A job lasts `seconds`. Each of its `goals` is a number of clean tiles.
pub data Terms { seconds: Size, goals: [Int; 3], guarded: List<Size> = [] }
  where guarded.all(tile => tile < tiles.count)

// `spoiled` has the guarded tiles that were dirty when she came, after `seconds`.
pub data Inspection { seconds: Size, clean_tiles: Int, spoiled: List<Size>, stars: Stars }

pub fn Inspection.is_pleased(self) -> Bool { @stars > 0 }

// This is asked at each second's count, and is none if the job goes on.
pub fn judge(terms: Terms, seconds: Size, is_clean: [Bool]) -> Inspection? {
  require is_clean.size == tiles.count

  spoiled = terms.guarded.filter(tile => not is_clean[tile])
  if spoiled.is_empty() and seconds < terms.seconds { return none }
  clean_tiles = is_clean.count(clean => clean)
  stars = if spoiled.is_empty() { terms.goals.count(goal => clean_tiles >= goal) } else { 0 }
  Inspection { seconds, clean_tiles, spoiled, stars }
}
