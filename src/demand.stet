// Tells lasting demand from brief swings. Each reading holds until the next one, or until it's too
// old. Then the meter is silent, and the delays begin afresh from its next reading.
import ./config { Kw, StagingSettings }

// What demand has done for a whole delay. Each is none unless fresh readings cover that long.
pub data Lasting {
  at_least: Kw?,  // the lowest reading during the start delay
  at_most: Kw?,   // the highest reading during the stop delay
}

pub data Reading { kw: Kw, at: Duration }

pub type Demand {
  pub readonly readings: ProofOnly<List<Reading>> = proof_only([]),  // every one so far
  lows: Window,
  highs: Window,
}
  claim @lows.readings == @readings and @highs.readings.size == @readings.size
  claim @lows.max_age == @highs.max_age
  claim every i, reading in @readings {
    @highs.readings[i].at == reading.at and @highs.readings[i].kw == u32.max_value() - reading.kw
  }

// Whether there has been a fresh reading at every moment of the last `span`.
pub spec fn covers(readings: [Reading], span: Duration, max_age: Duration?, now: Duration) -> Bool {
  readings.size > 0 and now - readings[0].at >= span and every i, reading in readings {
    until = if i < readings.size - 1 { readings[i + 1].at } else { now }
    if is_recent(readings, i, span, now) { not is_too_old(until - reading.at, max_age) }
  }
}

// Whether the latest reading is too old, or it's too long since startup for there to be none.
pub spec fn has_expired(readings: [Reading], max_age: Duration?, now: Duration) -> Bool {
  is_too_old(now - (readings.last()?.at else 0s), max_age)
}

pub spec fn expiry_or(now: Duration, readings: [Reading], max_age: Duration?) -> Duration {
  limit = max_age else return now
  if has_expired(readings, max_age, now) { (readings.last()?.at else 0s) + limit } else { now }
}

spec fn is_too_old(age: Duration, max_age: Duration?) -> Bool {
  max_age is some(limit) and age >= limit
}

// Whether this reading held at any time during the last `span`.
pub spec fn is_recent(readings: [Reading], i: Int, span: Duration, now: Duration) -> Bool {
  if 0 <= i < readings.size - 1 { now - readings[i + 1].at < span } else { i == readings.size - 1 }
}

pub spec fn is_lowest(
  answer: Kw?,
  readings: [Reading],
  span: Duration,
  max_age: Duration?,
  now: Duration,
) -> Bool {
  kw = answer else return not covers(readings, span, max_age, now)
  covers(readings, span, max_age, now)
    and (every i, reading in readings {
      if is_recent(readings, i, span, now) { reading.kw >= kw }
    })
    and (any i, reading in readings { is_recent(readings, i, span, now) and reading.kw == kw })
}

pub spec fn is_highest(
  answer: Kw?,
  readings: [Reading],
  span: Duration,
  max_age: Duration?,
  now: Duration,
) -> Bool {
  kw = answer else return not covers(readings, span, max_age, now)
  covers(readings, span, max_age, now)
    and (every i, reading in readings {
      if is_recent(readings, i, span, now) { reading.kw <= kw }
    })
    and (any i, reading in readings { is_recent(readings, i, span, now) and reading.kw == kw })
}

pub spec fn Demand.start_delay(self) -> Duration { @lows.span }
pub spec fn Demand.stop_delay(self) -> Duration { @highs.span }
pub spec fn Demand.max_age(self) -> Duration? { @lows.max_age }

pub fn Demand.new(settings: StagingSettings) -> Demand {
  claim result.readings.size == 0
    and result.start_delay() == settings.start_delay_seconds
    and result.stop_delay() == settings.stop_delay_seconds
    and result.max_age() == settings.max_reading_age_seconds

  max_age = settings.max_reading_age_seconds
  Demand {
    lows: Window { span: settings.start_delay_seconds, max_age },
    highs: Window { span: settings.stop_delay_seconds, max_age },
  }
}

// Turns the scale upside down, so that a Window's lowest reading is the highest.
fn flip(kw: Kw) -> Kw { u32.max_value() - kw }

pub fn Demand.record(edit self, kw: Kw, now: Duration) {
  claim @readings == old @readings + [Reading { kw, at: now }]
  claim @start_delay() == old @start_delay() and @stop_delay() == old @stop_delay()
  claim @max_age() == old @max_age()

  @readings = proof_only(@readings + [Reading { kw, at: now }])
  @lows.record(kw, now)
  @highs.record(flip(kw), now)
}

pub fn Demand.is_silent(self, now: Duration) -> Bool {
  claim result == has_expired(@readings, @max_age(), now)

  @lows.is_silent(now)
}

pub fn Demand.latest(self) -> Kw? {
  claim result == @readings.last()?.kw

  @lows.current
}

// Returns the time that the latest reading expired, or `now` if it hasn't.
pub fn Demand.fresh_until(self, now: Duration) -> Duration {
  claim result == expiry_or(now, @readings, @max_age())

  if @is_silent(now) and @lows.max_age is some(limit) { @lows.read_at + limit } else { now }
}

pub fn Demand.lasting(self, now: Duration) -> Lasting {
  claim is_lowest(result.at_least, @readings, @start_delay(), @max_age(), now)
  claim is_highest(result.at_most, @readings, @stop_delay(), @max_age(), now)

  Lasting { at_least: @lows.lowest(now), at_most: @highs.lowest(now).map(kw => flip(kw)) }
}

data PastReading { kw: Kw, until: Duration }

// The lowest reading over the last `span`.
type Window {
  span: Duration,
  max_age: Duration?,
  first_at: Duration = 0s,  // of the readings since the meter was last silent
  current: Kw? = none,
  // Oldest first, and so lowest first: a reading is dropped once a later one is as low.
  past: Deque<PastReading> = Deque(),
  read_at: Duration = 0s,  // when the latest reading came, or startup if none has
  readings: ProofOnly<List<Reading>> = proof_only([]),
}
  claim 0s <= @first_at <= @read_at
  claim if @readings.size == 0 {
    @current is none and @read_at == 0s
  } else {
    @current == @readings[@readings.size - 1].kw
      and @read_at == @readings[@readings.size - 1].at
      and is_last_fresh_start(@first_at, @readings, @max_age)
  }
  claim is_rising(@past.items(), @read_at)
  claim every i in 1..@readings.size {
    is_accounted_for(ended_by(@readings, i), @past.items(), @read_at, @span)
  }
  claim every kept in @past.items() {
    any i in 1..@readings.size { kept == ended_by(@readings, i) }
  }

// Whether this is the time of the last reading that was the first of all, or that ended a silence.
spec fn is_last_fresh_start(at: Duration, readings: [Reading], max_age: Duration?) -> Bool {
  (any i, reading in readings { is_fresh_start(readings, i, max_age) and reading.at == at })
    and every i, reading in readings {
      if is_fresh_start(readings, i, max_age) { reading.at <= at }
    }
}

spec fn is_fresh_start(readings: [Reading], i: Int, max_age: Duration?) -> Bool {
  require 0 <= i < readings.size

  i == 0 or is_too_old(readings[i].at - readings[i - 1].at, max_age)
}

// The reading that this one replaced.
spec fn ended_by(readings: [Reading], i: Int) -> PastReading {
  require 1 <= i < readings.size

  PastReading { kw: readings[i - 1].kw, until: readings[i].at }
}

spec fn is_rising(past: [PastReading], read_at: Duration) -> Bool {
  every i in 0..past.size {
    0s <= past[i].until <= read_at and every j in i..past.size { past[i].kw <= past[j].kw }
  }
}

// A reading is only forgotten if it's too old, or one that's kept is as low and as recent.
spec fn is_accounted_for(
  reading: PastReading,
  past: [PastReading],
  read_at: Duration,
  span: Duration,
) -> Bool {
  0s <= reading.until <= read_at
    and (read_at - reading.until >= span
      or any kept in past { kept.kw <= reading.kw and kept.until >= reading.until })
}

fn Window.is_silent(self, now: Duration) -> Bool {
  @max_age is some(limit) and now - @read_at >= limit
}

fn Window.record(edit self, kw: Kw, now: Duration) {
  require now >= @read_at

  claim @readings == old @readings + [Reading { kw, at: now }]
  claim @span == old @span and @max_age == old @max_age

  if @current is none or @is_silent(now) { @first_at = now }
  if @current is some(ended) {
    while @past.last() is some(newest) and newest.kw >= ended { _ = @past.pop_back() }

    @past.push_back(PastReading { kw: ended, until: now })
  }

  @readings = proof_only(@readings + [Reading { kw, at: now }])
  @current = kw
  @read_at = now
  while @past.first() is some(oldest) and now - oldest.until >= @span { _ = @past.pop_front() }
}

fn Window.lowest(self, now: Duration) -> Kw? {
  require now >= @read_at

  claim is_lowest(result, @readings, @span, @max_age, now)

  current = try @current
  if @is_silent(now) or now - @first_at < @span { return none }
  for reading in @past {
    if now - reading.until < @span { return min(reading.kw, current) }
  }

  current
}
