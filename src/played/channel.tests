// A channel that loses commands, and loses, delays and repeats answers.
import random

// The source of all that goes wrong in a played plant.
pub data Luck { rng: random.Rng, is_reliable: Bool = false }

pub fn Luck.below(edit self, limit: Int) -> Int { @rng.below(limit) }
pub fn Luck.strikes(edit self, odds: Int) -> Bool { not @is_reliable and @below(odds) == 0 }

pub data Report { unit: Int, number: Int, answer: Text }

data Delivery { due: Int, report: Report }

pub type Channel { in_transit: List<Delivery> = [] }

pub fn Channel.new() -> Channel { Channel {} }

pub fn loses_command(edit luck: Luck) -> Bool { luck.strikes(5) }

pub fn Channel.carry(edit self, report: Report, now: Int, edit luck: Luck) {
  if not luck.strikes(5) { @in_transit.push(Delivery { due: now + 1, report }) }
  if luck.strikes(3) {
    @in_transit.push(Delivery { due: now + luck.below(200), report })
  }
}

pub fn Channel.take_arrivals(edit self, now: Int) -> List<Report> {
  arrived = @in_transit.filter(each => each.due <= now).map(each => each.report)
  @in_transit.retain(each => each.due > now)
  arrived
}
