// A reign that lasted one to three minutes and reaped up to two sacks, so that ties are common. Its
// row tells it from one that it ties with.
data Result { minutes: Minutes, sacks: Few, row: Few }
type Minutes = Int where 1 <= it <= 3
type Few = Int where 0 <= it <= 2
type Results = List<Result> where it.size <= 20

fn Result.reign(self) -> Reign { reign.fallen(@minutes, @sacks, @row) }

test "the annals hold the five best, and of two that tie, the first is higher" (results: Results) {
  var annals = Annals.new()
  for at, newest in results {
    place = annals.enter(newest.reign())

    // The sort is stable, so it leaves ties in the order that they ended.
    so_far = results[..=at]
    best = so_far.sorted_by(each => (-each.minutes, -each.sacks))
    expect annals.reigns.map(kept => kept.value) == best.first_items(5).map(each => each.reign())
    expect (place == 0) == results[..at].all(earlier => {
      (earlier.minutes, earlier.sacks) < (newest.minutes, newest.sacks)
    })
  }
}

test "a minute more outranks any harvest" {
  var annals = Annals.new()
  expect annals.enter(reign.fallen(600, sacks: 9)) == 0
  expect annals.enter(reign.fallen(601, sacks: 0)) == 0
  expect annals.enter(reign.fallen(600, sacks: 9)) == 2
}
