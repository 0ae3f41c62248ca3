// Tells lasting demand from brief swings. Each reading holds until the next one.
import ./config { Kw, Thresholds }

// What demand has done for a whole delay. Each is none until there are readings for that long.
pub data Lasting {
  at_least: Kw?,  // the lowest reading during the start delay
  at_most: Kw?,   // the highest reading during the stop delay
}

pub type Demand { lows: Window, highs: Window }

pub fn Demand.new(thresholds: Thresholds) -> Demand {
  Demand {
    lows: Window { span: thresholds.start_delay_seconds },
    highs: Window { span: thresholds.stop_delay_seconds },
  }
}

// Turns the scale upside down, so that a Window's lowest reading is the highest.
fn flip(kw: Kw) -> Kw { u32.max_value() - kw }

pub fn Demand.record(edit self, kw: Kw, now: Duration) {
  @lows.record(kw, now)
  @highs.record(flip(kw), now)
}

pub fn Demand.lasting(self, now: Duration) -> Lasting {
  Lasting { at_least: @lows.lowest(now), at_most: @highs.lowest(now).map(kw => flip(kw)) }
}

data PastReading { kw: Kw, until: Duration }

// The lowest reading over the last `span`.
type Window {
  span: Duration,
  first_at: Duration = 0s,
  current: Kw? = none,
  // Oldest first, and so lowest first: a reading is dropped once a later one is as low.
  past: Deque<PastReading> = Deque(),
}

fn Window.record(edit self, kw: Kw, now: Duration) {
  if @current is some(ended) {
    while @past.last() is some(newest) and newest.kw >= ended { _ = @past.pop_back() }
    @past.push_back(PastReading { kw: ended, until: now })
  } else {
    @first_at = now
  }

  @current = kw
  while @past.first() is some(oldest) and now - oldest.until >= @span { _ = @past.pop_front() }
}

fn Window.lowest(self, now: Duration) -> Kw? {
  current = try @current
  if now - @first_at < @span { return none }
  for reading in @past {
    if now - reading.until < @span { return min(reading.kw, current) }
  }

  current
}
