fn count_of(planet: Planet, terrain: Terrain) -> Int {
  planet.land.sum(row => row.count(each => each == terrain))
}

test "a planet has seas, mountains and fields, and open ice at both poles" (seed: Int) {
  planet = Planet.new(seed)
  expect count_of(planet, :sea) > 0 and count_of(planet, :mountain) > 0
  expect count_of(planet, :field) > 100
  expect planet.land[0] == [:ice; columns] and planet.land[rows - 1] == [:ice; columns]
}

test "all open ground has open ground to its west" (seed: Int) {
  land = Planet.new(seed).land
  for row in 0..rows {
    for column in 0..columns {
      if land[row][column] is :mountain | :sea { continue }
      beside = land[max(row - 1, 0)..min(row + 2, rows)]
      expect beside.any(next => next[(column + 1) % 48] is not :mountain | :sea)
    }
  }
}

test "a seed always makes the same planet, and another seed doesn't" {
  expect Planet.new(7) == Planet.new(7) and Planet.new(7) != Planet.new(8)
}
