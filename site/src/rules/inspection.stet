// How the cook judges a job.
import ./tiles

pub type Stars = Int where 0 <= it <= 3

// A job lasts `seconds`. Each of its `goals` is a number of clean tiles.
pub data Terms { seconds: Size, goals: [Int; 3], guarded: List<Size> = [] }
  where seconds > 0 and guarded.all(tile => tile < tiles.count)

// `spoiled` has the guarded tiles that were dirty when she came, after `seconds`.
pub data Verdict { seconds: Size, clean_tiles: Int, spoiled: List<Size>, stars: Stars }

pub fn Verdict.is_pleased(self) -> Bool { @stars > 0 }

// She comes just if time is up or a guarded tile is dirty, and names each one that is. She gives a
// star for each goal that the clean tiles reach, unless the job is lost.
pub spec fn is_just(found: Verdict?, terms: Terms, seconds: Int, is_clean: [Bool]) -> Bool {
  is_lost = any tile in terms.guarded { is_clean.get(tile) == false }
  verdict = found else return not is_lost and seconds < terms.seconds
  clean_tiles = is_clean.count(clean => clean)
  earned = star_for(terms.goals[0], clean_tiles)
    + star_for(terms.goals[1], clean_tiles)
    + star_for(terms.goals[2], clean_tiles)
  (is_lost or seconds >= terms.seconds)
    and verdict.seconds == seconds
    and verdict.clean_tiles == clean_tiles
    and verdict.stars == (if is_lost { 0 } else { earned })
    and every tile: Size {
      verdict.spoiled.has(tile) == (terms.guarded.has(tile) and is_clean.get(tile) == false)
    }
}

spec fn star_for(goal: Int, clean_tiles: Int) -> Int {
  if clean_tiles >= goal { 1 } else { 0 }
}

// This is asked at each second's count, and is none if the job goes on.
pub fn judge(terms: Terms, seconds: Size, is_clean: [Bool]) -> Verdict? {
  require is_clean.size == tiles.count
  claim is_just(result, terms, seconds, is_clean)

  // Nobody gets a star early, or goes without one that the floor has earned on time.
  claim if result is some(verdict) and verdict.stars > 0 { seconds >= terms.seconds }
  claim if seconds == terms.seconds
      and is_clean.all(clean => clean)
      and terms.goals[0] <= tiles.count {
    result is some(verdict) and verdict.stars > 0
  }

  spoiled = terms.guarded.filter(tile => not is_clean[tile])
  if spoiled.is_empty() and seconds < terms.seconds { return none }
  clean_tiles = is_clean.count(clean => clean)
  stars = if spoiled.is_empty() { terms.goals.count(goal => clean_tiles >= goal) } else { 0 }
  Verdict { seconds, clean_tiles, spoiled, stars }
}
