// Tells lasting demand from brief swings. Each reading holds until the next one.
import ./config { Kw, Thresholds }

// What demand has done for a whole delay. Each is none until there are readings for that long.
pub data Lasting {
  at_least: Kw?,  // the lowest reading during the start delay
  at_most: Kw?,   // the highest reading during the stop delay
}

pub type Demand { lows: Window, highs: Window }

pub fn Demand.new(thresholds: Thresholds) -> Demand {
  Demand {
    lows: Window { span: thresholds.start_delay_seconds },
    highs: Window { span: thresholds.stop_delay_seconds },
  }
}

// Turns the scale upside down, so that a Window's lowest reading is the highest.
fn flip(kw: Kw) -> Kw { u32.max_value() - kw }

pub fn Demand.record(edit self, kw: Kw, now: Duration) {
  @lows.record(kw, now)
  @highs.record(flip(kw), now)
}

pub fn Demand.lasting(self, now: Duration) -> Lasting {
  Lasting { at_least: @lows.lowest(now), at_most: @highs.lowest(now).map(kw => flip(kw)) }
}

data PastReading { kw: Kw, until: Duration }

// The lowest reading over the last `span`.
type Window {
  span: Duration,
  first_at: Duration = 0s,
  current: Kw? = none,
  // Oldest first, and so lowest first: a reading is dropped once a later one is as low.
  past: Deque<PastReading> = Deque(),
  now: Duration = 0s,
  history: ProofOnly<List<PastReading>> = proof_only([]),  // every reading that has ended
}
  claim 0s <= @first_at <= @now
  claim if @current is none { @history.size == 0 }
  claim is_rising(@past.items(), @now)
  claim every reading in @history { is_accounted_for(reading, @past.items(), @now, @span) }

spec fn is_rising(past: [PastReading], now: Duration) -> Bool {
  every i in 0..past.size {
    0s <= past[i].until <= now and every j in i..past.size { past[i].kw <= past[j].kw }
  }
}

// A reading is only forgotten if it's too old, or one that's kept is as low and as recent.
spec fn is_accounted_for(
  reading: PastReading,
  past: [PastReading],
  now: Duration,
  span: Duration,
) -> Bool {
  0s <= reading.until <= now
    and (now - reading.until >= span
      or any kept in past { kept.kw <= reading.kw and kept.until >= reading.until })
}

fn Window.record(edit self, kw: Kw, now: Duration) {
  require now >= @now

  if @current is some(ended) {
    while @past.last() is some(newest) and newest.kw >= ended { _ = @past.pop_back() }

    @past.push_back(PastReading { kw: ended, until: now })
    @history = proof_only(@history + [PastReading { kw: ended, until: now }])
  } else {
    @first_at = now
  }

  @current = kw
  @now = now
  while @past.first() is some(oldest) and now - oldest.until >= @span { _ = @past.pop_front() }
}

fn Window.lowest(self, now: Duration) -> Kw? {
  require now >= @now

  // No reading that held at any time during the span is lower than the result.
  claim if result is some(lowest) {
    now - @first_at >= @span
      and @current is some(kw)
      and lowest <= kw
      and every reading in @history {
        if now - reading.until < @span { lowest <= reading.kw }
      }
  }

  current = try @current
  if now - @first_at < @span { return none }
  for reading in @past {
    if now - reading.until < @span { return min(reading.kw, current) }
  }

  current
}
