import shading { vec2 }

const strip = Extent { columns: 300, rows: 2 }

test "clouds vary the vapor by up to a fifth of the supply, and move" {
  var weather = Weather.new(strip)
  weather.drift(1, 150)
  first: List<Vapor> = weather.offered.cells.items()
  expect first.all(vapor => 120_000 <= vapor <= 180_000)
  expect (first.max() else 0) - (first.min() else 0) > 10_000

  weather.drift(250, 150)
  expect weather.offered.cells.items() != first
}

test "a puff enriches the vapor near it, and then fades" {
  var puffed = Weather.new(strip), calm = Weather.new(strip)
  puffed.puff(vec2(100, 0))
  puffed.drift(1, 100)
  calm.drift(1, 100)
  expect puffed.offered.at(100, 0) - calm.offered.at(100, 0) > 70_000
  expect puffed.offered.at(200, 0) == calm.offered.at(200, 0)

  for _ in 0..8 {
    puffed.drift(250, 100)
    calm.drift(250, 100)
  }

  expect puffed.offered.at(100, 0) - calm.offered.at(100, 0) < 1000
}

test "a clear sky offers every cell just the supply, plus any puffs" (supply: Supply, ticks: u8) {
  var weather = Weather.new(strip)
  weather.follow(supply, false)
  weather.drift(ticks, supply)
  expect weather.offered.cells.items().all(vapor => vapor == 1000 * supply)

  weather.puff(vec2(100, 0))
  weather.drift(1, supply)
  expect 188 * supply < weather.offered.at(100, 0) / 10 < 190 * supply
  expect weather.offered.at(250, 0) == 1000 * supply
}
