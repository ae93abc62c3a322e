import ../rules/accounts
import ../rules/inspection { Verdict, judge }
import ../rules/wash { Dirt }
import ./handling { make_all, tapping_at }
import ./playing { Move, play }

fn winning_play(job: Job) -> List<Move> {
  match job {
    :morning => [
      Move.tap(0, :bucket, vec2(95, 120)),
      Move.tap(0, :bucket, vec2(345, 165)),
      Move.drag(0, :bucket, vec2(195, 50), vec2(195, 95)),
    ]
    :foul_water => [
      Move.tap(0, :bucket, vec2(200, 110)),
      Move.drag(0, :bucket, vec2(205, 85), vec2(375, 185)),
      Move.drag(45, :bucket, vec2(375, 185), vec2(60, 110)),
    ]
    :delivery => [
      Move.tap(0, :bucket, vec2(320, 110)),
      Move.drag(0, :bucket, vec2(30, 185), vec2(75, 80)),
    ]
    :cooks_place => [
      Move.tap(0, :bucket, vec2(70, 100)),
      Move.tap(0, :bucket, vec2(320, 100)),
      Move.tap(0, :chair, vec2(195, 20)),
      Move.tap(0, :chair, vec2(195, 55)),
      Move.tap(0, :chair, vec2(195, 90)),
    ]
    :corners => [
      Move.tap(0, :bucket, vec2(260, 110)),
      Move.drag(0, :bucket, vec2(160, 40), vec2(40, 25)),
      Move.tap(0, :chair, vec2(335, 140)),
      Move.tap(0, :chair, vec2(60, 125)),
    ]
    :feast => [
      Move.tap(0, :bucket, vec2(80, 130)),
      Move.tap(0, :bucket, vec2(310, 120)),
      Move.tap(0, :chair, vec2(180, 57)),
      Move.tap(0, :chair, vec2(190, 90)),
      Move.tap(0, :chair, vec2(340, 135)),
      Move.drag(0, :bucket, vec2(255, 130), vec2(240, 160)),
      Move.drag(100, :chair, vec2(340, 135), vec2(45, 140)),
    ]
  }
}

fn verdict_on(job: Job, moves: [Move]) -> Verdict {
  var kitchen = job.set_up()
  play(edit kitchen, moves)
  kitchen.verdict else panic("the cook never came")
}

test "each job earns no star when it's left alone" {
  set_time_limit(10m)
  expect verdict_on(each(Job.all), []).stars == 0
}

test "left alone, the first three jobs end with 55, 58 and 42 tiles, and the rest are lost early" {
  set_time_limit(10m)
  expect Job.all[..3].map(job => verdict_on(job, []).clean_tiles) == [55, 58, 42]
  expect Job.all[3..].map(job => verdict_on(job, []).seconds) == [15, 42, 11]
}

test "a new bucket beside the spot that the mop is heading for takes over that rinse" {
  var kitchen = Job.foul_water.set_up()
  while kitchen.mop.chore is not :seeking_bucket { kitchen.step() }
  make_all(edit kitchen, tapping_at(vec2(235, 99), choice: :bucket))
  while kitchen.mop.chore is :seeking_bucket { kitchen.step() }
  expect kitchen.mop.chore == :rinsing(1)
}

test "each job earns three stars for moves that a person could make" {
  set_time_limit(10m)
  job = each(Job.all)
  verdict = verdict_on(job, winning_play(job))
  expect verdict.stars == 3 and verdict.seconds == job.terms().seconds
  expect verdict.clean_tiles == [73, 68, 75, 67, 82, 75][Int(job)]
}

test "in the last three jobs, those moves earn no star without their chairs" {
  set_time_limit(10m)
  job = each(Job.all[3..])
  expect verdict_on(job, winning_play(job).filter(move => move.choice is :bucket)).stars == 0
}

test "nothing in a job is left to the cat's whims" {
  expect Job.all.all(job => job.layout().plan is not none)
}

test "each job lasts one to three minutes, has rising goals, and begins as it's laid out" {
  job = each(Job.all)
  (terms, kitchen) = (job.terms(), job.set_up())
  expect 60 <= terms.seconds <= 180 and 0 < terms.goals[0] < terms.goals[1] < terms.goals[2] <= 91
  expect terms.guarded.all(tile => kitchen.score.is_clean[tile])
  places = job.layout().barrels + job.layout().pieces.map(((_, at)) => at)
  expect kitchen.furniture.pieces.map(piece => piece.at) == places
}

test "barrels, guarded tiles and a foul bucket each turn up in at least two jobs" {
  kitchens = Job.all.map(job => job.set_up())
  expect kitchens.count(kitchen => kitchen.furniture.pieces.any(piece => piece.kind is :barrel))
    >= 2
  expect Job.all.count(job => not job.terms().guarded.is_empty()) >= 2
  expect kitchens.count(kitchen => kitchen.mess.buckets[0].grime() > 0) >= 2
}

test "the first job is free play's kitchen, up to the end of the cat's first nap" {
  var job = Job.morning.set_up(), free = Kitchen(1)
  expect job.score.clean_tiles() == 81 and job.terms?.seconds == 60
  for _ in 0..20 * 60 {
    job.step()
    free.step()
  }

  expect job.mess == free.mess and job.furniture == free.furniture
}

test "two more buckets earn a star in the first job, and a minute later the verdict stands" {
  set_time_limit(3m)
  var kitchen = Job.morning.set_up()
  play(edit kitchen, [Move.tap(0, :bucket, vec2(100, 120)), Move.tap(0, :bucket, vec2(290, 120))])
  verdict = Verdict { seconds: 60, clean_tiles: 68, spoiled: [], stars: 2 }
  expect kitchen.verdict == verdict and kitchen.score.best_run > 23

  for _ in 0..60 * 60 { kitchen.step() }
  expect kitchen.score.clean_tiles() != 68 and kitchen.verdict == verdict
}

test "in any job, a count that equals a goal earns its star, and one tile fewer doesn't" {
  (terms, goal, short_by) = (each(Job.all).terms(), each(0..3), each(0, 1))
  unguarded = List.filled_by(91, tile => tile).filter(tile => not terms.guarded.has(tile))
  dirty = unguarded[..91 - terms.goals[goal] + short_by]
  verdict = judge(terms, terms.seconds, List.filled_by(91, tile => not dirty.has(tile)))
  expect verdict?.stars == goal + 1 - short_by
}

test "a job that's left alone is lost on a guarded tile, though its first goal is met" {
  set_time_limit(3m)
  job = each(Job.all[3..])
  verdict = verdict_on(job, [])
  expect verdict.clean_tiles >= job.terms().goals[0] and verdict.seconds < job.terms().seconds
  expect not verdict.spoiled.is_empty() and verdict.stars == 0
}

test "before Begin, a foul bucket's dirt is in the books under Buckets and Spilled" {
  (job, spoonfuls) = each((Job.foul_water, [100, 400, 0, 0]), (Job.feast, [0, 300, 150, 0]))
  books = Dirt.all.map(kind => accounts.of(job.set_up().mess, kind))
  expect books.map(row => row.buckets) == spoonfuls
  expect books.all(row => row.mop == 0 and row.floor + row.buckets == row.spilled)
}

test "when First Morning is left alone, the cook finds each kind of dirt just where it always is" {
  set_time_limit(3m)
  var kitchen = Job.morning.set_up()
  play(edit kitchen, [])
  books = Dirt.all.map(kind => accounts.of(kitchen.mess, kind))
  expect books.map(row => (row.floor, row.mop, row.buckets, row.spilled))
    == [(18, 7, 69, 94), (7, 8, 55, 70), (21, 4, 79, 104), (9, 4, 91, 104)]
}
