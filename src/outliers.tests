import random

fn distances(values: [F64], resolution: F64 = 1.0) -> List<Int> {
  bands = Bands.of(copy values, resolution)
  values.map(value => bands.distance(value))
}

test "one or two values have no outlier" {
  expect distances([5.0]) == [0]
  expect distances([5.0, 1e30]) == [0, 0]
}

test "an outlier is more than three widths of the core away" {
  expect distances([10.0, 20.0, 50.0]) == [0, 0, 0]
  expect distances([10.0, 20.0, 51.0]) == [0, 0, 1]
  expect distances([-21.0, 10.0, 20.0]) == [-1, 0, 0]
}

test "where most agree, the last printed digit sets the scale" {
  expect distances([12.0, 12.0, 12.0, 12.0, 12.0, 12.0, 11.0, 14.0, 50.0])
    == [0, 0, 0, 0, 0, 0, 0, 0, 1]
  expect distances([0.0, 0.0, -0.0, 1.0], resolution: 0.001) == [0, 0, 0, 1]
}

test "a huge outlier doesn't hide a smaller one" {
  expect distances([280.0, 1e36, 281.0, 400.0, 282.0, -9999.0, 283.0, 284.0, 285.0])
    == [0, 2, 0, 1, 0, -1, 0, 0, 0]
  expect distances([-1.7e308, 1.0, 2.0, 3.0, 4.0, 1.7e308]) == [-1, 0, 0, 0, 0, 1]
}

test "a crowd of outliers shares a band, apart from its own outliers" {
  healthy = List.filled_by(3871, i => 100.0 + F64(i % 20))
  slow = List.filled_by(128, i => 900.0 + F64(i))
  expect distances(healthy + slow + [1e6]) == List.filled(3871, 0) + List.filled(128, 1) + [2]
}

test "eight different outliers get a band each, and nine share one" {
  usual = List.filled(20, 0.0)
  eight = List.filled_by(8, i => 100.0 + F64(i))
  expect distances(usual + eight + [100.0])[20..] == [1, 2, 3, 4, 5, 6, 7, 8, 1]
  expect distances(usual + eight + [108.0])[20..] == List.filled(9, 1)
}

test "the tail of a quantity that's mostly zero stays in its range" {
  rain = List.filled(3000, 0.0) + List.filled_by(1000, i => F64(i * i) / 10_000.0)
  expect distances(rain + [9999.0], resolution: 0.01) == List.filled(4000, 0) + [1]
  expect distances(rain.map(mm => -mm), resolution: 0.01) == List.filled(4000, 0)
}

test "a bell curve has no outliers, and a value planted far from it is found" (seed: u8) {
  var rng = random.new(seed)
  var values = List<F64>()
  for _ in 0..500 {
    values.push(280.0 + 10.0 * (rng.float() + rng.float() + rng.float()))
  }

  expect distances(values + [400.0], resolution: 0.01) == List.filled(500, 0) + [1]
}

test "at most a third are outliers, and bands follow the values' order" (numbers: List<i16>) {
  values = [0.0] + numbers.map(number => F64(number))
  found = distances(values)
  expect 3 * found.count(distance => distance != 0) <= values.size
  for i, left in values {
    for j, right in values { expect left > right or found[i] <= found[j] }
  }
}

fn late_distances(earlier: [F64], late: [F64]) -> List<Int> {
  bands = Bands.against(Norm.of(copy earlier, 1.0), copy late, 1.0)
  late.map(value => bands.distance(value))
}

test "a late value's gap is also measured against the tail that leads up to it" {
  sign = each(1.0, -1.0)
  rain = List.filled(300, 0.0) + List.filled_by(101, i => sign * F64(i))
  expect late_distances(rain, [150.0, 151.0, -3.0, -4.0].map(mm => sign * mm)).map(d => d.abs())
    == [0, 1, 0, 1]
}

test "late outliers are grouped as others are, even if no late value is usual" {
  earlier = List.filled(20, 0.0)
  eight = List.filled_by(8, i => 100.0 + F64(i))
  expect late_distances(earlier, eight) == [1, 2, 3, 4, 5, 6, 7, 8]
  expect late_distances(earlier, eight + [108.0, 1e36, -50.0]) == List.filled(9, 1) + [2, -1]
}
