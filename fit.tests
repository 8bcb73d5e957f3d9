const no_limit = 1e9

// At 10 ms an item and 1 µs a unit.
fn exact(items: F64, units: F64) -> Sample {
  Sample { items, units, seconds: items * 0.01 + units * 1e-6 }
}

fn fitted(samples: [Sample], overhead_limit: F64 = no_limit) -> Fit {
  fit(samples, overhead_limit) else panic("the samples hold some time")
}

fn Rates.is_near(self, per_item: F64, per_unit: F64) -> Bool {
  @per_item.is_near(per_item, 1e-8) and @per_unit.is_near(per_unit, 1e-12)
}

test "samples with different mixes give both costs" {
  found = fitted([exact(100.0, 1e4), exact(1.0, 1e6), exact(30.0, 5e5)])
  expect found.item_heavy.is_near(0.01, 1e-6) and found.unit_heavy.is_near(0.01, 1e-6)
  expect found.noise < 1e-9
}

test "samples with the same mix leave either cost free to explain all the time" {
  found = fitted([exact(10.0, 1e5), exact(30.0, 3e5), exact(70.0, 7e5)])
  expect found.item_heavy.is_near(0.02, 0.0) and found.unit_heavy.is_near(0.0, 2e-6)
}

test "two samples aren't trusted to separate the costs" {
  found = fitted([exact(100.0, 1e4), exact(1.0, 1e6)])
  expect found.item_heavy.per_unit == 0.0 and found.unit_heavy.per_item == 0.0
}

test "jitter widens the range, which still holds the true costs" {
  samples = List.filled_by(30, i => {
    sample = if i % 3 == 0 { exact(2.0, 1e6) } else { exact(90.0, 1e5) }
    Sample { ..sample, seconds: sample.seconds * (if i % 2 == 0 { 1.2 } else { 0.8 }) }
  })

  found = fitted(samples)
  expect 0.009 < found.unit_heavy.per_item < 0.0099
  expect 0.0101 < found.item_heavy.per_item < 0.011
  expect 0.05 < found.noise < 0.1
}

test "the noise is Student's 95% bound, even with only one kind of work" {
  (count, from_tables) = each((4, 4.303), (6, 2.776), (12, 2.228), (32, 2.042))
  (items, units) = each((1.0, 0.0), (0.0, 500.0), (1.0, 500.0))
  samples = List.filled_by(count, i => Sample {
    items,
    units,
    seconds: if i % 2 == 0 { 1.01 } else { 0.99 },
  })

  bound = from_tables * 0.01 / F64(count - 2).sqrt()
  expect fitted(samples).noise.is_near(bound, bound * 0.03)
}

test "a cost isn't negative, even if larger items happen to go faster" {
  found = fitted(List.filled_by(9, i => Sample { items: 1.0, units: F64(i), seconds: F64(20 - i) }))
  expect found.item_heavy.per_unit == 0.0 and found.unit_heavy.per_unit > 0.0
}

test "a sample that took no time, and was expected to take none, adds no noise" {
  item = Sample { items: 1.0, seconds: 1.0 }
  found = fitted([item, Sample { units: 100.0 }, item])
  expect found.noise == 0.0 and found.item_heavy.is_near(1.0, 0.0)
}

test "the overhead is kept under its limit" {
  found = fitted([Sample { items: 1.0, units: 100.0, seconds: 10.0 }], 2.0)
  expect found.item_heavy.is_near(2.0, 0.08) and found.unit_heavy.is_near(0.0, 0.1)
}

test "work of only one kind gets all the time" {
  expect fitted([exact(5.0, 0.0), exact(1.0, 0.0), exact(2.0, 0.0)]).unit_heavy.is_near(0.01, 0.0)
  expect fitted([exact(0.0, 1e6)], 0.5).item_heavy.is_near(0.5, 1e-6)
}

test "there's no fit without any time" {
  expect fit([], no_limit) is none and fit([Sample { items: 1.0 }], no_limit) is none
}
