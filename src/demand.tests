fn new_demand(start_delay: Int, stop_delay: Int, max_age: Int? = none) -> Demand {
  Demand.new(StagingSettings {
    start_above_percent: 90,
    start_delay_seconds: start_delay * 1s,
    stop_below_percent: 70,
    stop_delay_seconds: stop_delay * 1s,
    max_reading_age_seconds: max_age.map(age => age * 1s),
  })
}

test "demand only counts once it has lasted for the whole delay" {
  var demand = new_demand(60, 120)
  expect demand.lasting(1000s) == Lasting { at_least: none, at_most: none }
  demand.record(500, 1000s)
  expect demand.lasting(1059s) == Lasting { at_least: none, at_most: none }
  demand.record(5000, 1059s)
  expect demand.lasting(1060s) == Lasting { at_least: 500, at_most: none }
  expect demand.lasting(1119s) == Lasting { at_least: 5000, at_most: none }
  demand.record(0, 1120s)
  expect demand.lasting(1239s) == Lasting { at_least: 0, at_most: 5000 }
  expect demand.lasting(1240s) == Lasting { at_least: 0, at_most: 0 }
}

type Gap = Int where 1 <= it <= 6

// The model lists the demand of every second, and looks through the latest ones.
test "matches a plain record of each second" (
  readings: List<(Kw, Gap)>,
  start_delay: Gap,
  stop_delay: Gap,
) {
  var demand = new_demand(start_delay, stop_delay), seconds = List<Kw>()
  for (kw, held_for) in readings {
    demand.record(kw, seconds.size * 1s)
    for _ in 0..held_for {
      now = seconds.size
      seconds.push(kw)
      expect demand.lasting(now * 1s) == Lasting {
        at_least: if now >= start_delay { seconds[now - start_delay..].min() } else { none },
        at_most: if now >= stop_delay { seconds[now - stop_delay..].max() } else { none },
      }
    }
  }
}

test "a reading expires at exactly its maximum age, and those before a silence don't count" {
  var demand = new_demand(60, 120, 50)
  expect not demand.is_silent(50s - 1ms) and demand.is_silent(50s)
  for second in 40..=160 by 40 { demand.record(500, second * 1s) }
  expect demand.lasting(210s - 1ms) == Lasting { at_least: 500, at_most: 500 }
  expect demand.lasting(210s) == Lasting { at_least: none, at_most: none }
  kw = u32(each(100, 900))
  for second in 210..=250 by 40 { demand.record(kw, second * 1s) }
  expect demand.lasting(270s - 1ms) == Lasting { at_least: none, at_most: none }
  expect demand.lasting(270s) == Lasting { at_least: kw, at_most: none }
  demand.record(kw, 290s)
  expect demand.lasting(330s) == Lasting { at_least: kw, at_most: kw }
}

test "old readings aren't kept" {
  var demand = new_demand(60, 120)
  for second in 0..10_000 { demand.record(u32(second), second * 1s) }
  expect demand.lows.past.size == 60 and demand.highs.past.size == 1
}
