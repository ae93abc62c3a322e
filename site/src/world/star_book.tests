test "a star opens just the next job, and a worse try takes nothing away" {
  var book = StarBook()
  expect Job.all.filter(job => book.is_open(job)) == [:morning]
  book.count(:morning, 0)
  expect not book.is_open(:foul_water)

  for stars in [1, 3, 0, 2] { book.count(:morning, stars) }
  book.count(:foul_water, 1)
  expect Job.all.map(job => book.of(job)) == [3, 1, 0, 0, 0, 0]
  expect Job.all.filter(job => book.is_open(job)) == [:morning, :foul_water, :delivery]
}
