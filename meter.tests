const stall_limit = 30s

fn Seconds.is_near(self, seconds: F64, part: F64) -> Bool {
  @low.is_near(seconds, seconds * part) and @high.is_near(seconds, seconds * part)
}

fn Meter.per_item(self) -> Seconds { @costs()?.per_item else panic("work has been timed") }

fn Meter.per_unit(self) -> Seconds {
  (@costs() else panic("work has been timed")).per_unit else panic("units too")
}

test "there are no costs until they've been timed" {
  var meter = Meter(stall_limit)
  expect meter.costs() is none
  meter.record(Work { items: 1 }, 0s)
  expect meter.costs() is none
  meter.record(Work { items: 1 }, 1s)
  expect meter.per_item().low == 0.5 and meter.costs() is some(Costs { per_unit: none, .. })
}

test "the overhead is found when it comes at the start of an item that's reported in pieces" {
  var meter = Meter(stall_limit)
  for pieces in [3, 40, 7, 1, 22] {
    meter.record(Work { units: 1000 }, 2s + 100ms)
    for _ in 0..pieces { meter.record(Work { units: 1000 }, 100ms) }
    meter.record(Work { items: 1 }, 0s)
  }

  // The costs' ranges are wider than the fit, since the recent pace swings within each item.
  found = meter.fit else panic("work has been timed")
  for rates in [found.item_heavy, found.unit_heavy] {
    expect rates.per_item.is_near(2.0, 1e-6) and rates.per_unit.is_near(1e-4, 1e-9)
  }

  expect meter.per_item().low <= 2.0 <= meter.per_item().high
}

test "a cost is remembered long after the work that showed it, in bounded memory" {
  var meter = Meter(stall_limit)
  for _ in 0..1000 { meter.record(Work { items: 1 }, 10ms) }
  for _ in 0..20_000 {
    meter.record(Work { items: 1, units: 1_000_000 }, 1010ms)
    expect meter.samples.size <= max_samples
  }

  expect meter.per_item().is_near(0.01, 1e-4) and meter.per_unit().is_near(1e-6, 1e-4)
}

test "after a change of pace, the range runs from the average pace to the new one" {
  var meter = Meter(stall_limit)
  for _ in 0..600 { meter.record(Work { items: 1 }, 100ms) }
  for _ in 0..100 { meter.record(Work { items: 1 }, 300ms) }
  expect meter.per_item().low.is_near(90.0 / 700.0, 1e-9)
  expect meter.per_item().high.is_near(0.3, 0.001)
}

test "after speeding up, the range runs from the new pace to the average one" {
  var meter = Meter(stall_limit)
  for _ in 0..200 { meter.record(Work { items: 1 }, 300ms) }
  for _ in 0..400 { meter.record(Work { items: 1 }, 100ms) }
  expect meter.per_item().low.is_near(0.1, 0.001)
  expect meter.per_item().high.is_near(100.0 / 600.0, 1e-9)
}

test "an overhead that's split between an item's two ends isn't ruled out" {
  var meter = Meter(stall_limit)
  meter.record(Work { units: 1 }, 1s)
  for _ in 0..100 { meter.record(Work { units: 1 }, 10ms) }
  meter.record(Work { items: 1 }, 1s)
  expect meter.per_item().high >= 2.0
}

test "reports that arrive in bursts still give both costs" {
  var meter = Meter(stall_limit)
  for (files, size) in [(5, 100), (2, 9000), (30, 10), (3, 4000), (8, 500)] {
    meter.record(Work { items: 1, units: size }, files * (100ms + size * 1ms))
    for _ in 1..files { meter.record(Work { items: 1, units: size }, 0s) }
  }

  expect meter.per_item().is_near(0.1, 1e-4) and meter.per_unit().is_near(0.001, 1e-4)
}

test "a hiccup doesn't upset a long job" {
  var meter = Meter(stall_limit)
  for _ in 0..3600 { meter.record(Work { items: 1 }, 1s) }
  meter.record(Work { items: 1 }, 11s)
  expect meter.per_item().is_near(1.0, 0.15)
}

fn Meter.width_for(self, work: Work) -> F64 {
  seconds = @predict(work) else panic("work has been timed")
  seconds.high / seconds.low
}

test "jitter counts for more when there's little work left to even it out" {
  var meter = Meter(stall_limit)
  for i in 0..20 {
    meter.record(Work { items: 1 }, if i % 2 == 0 { 500ms } else { 1500ms })
  }

  expect meter.width_for(Work { items: 1 }) > 2.0 * meter.width_for(Work { items: 1000 })
}

test "no work is predicted to take no time" {
  var meter = Meter(stall_limit)
  meter.record(Work { items: 1 }, 1s)
  expect meter.predict(Work {}) == Seconds { low: 0.0, high: 0.0 }
}

test "a prediction has a margin even if the work might cost nothing" {
  var meter = Meter(stall_limit)
  for _ in 0..20 { meter.record(Work { items: 1, units: 1000 }, 1s) }
  expect meter.predict(Work { items: 10 }) is some(seconds)
    and seconds.low == 0.0
    and seconds.high > 11.0
}
