// How far something is ahead of the musician.
import ./bars { max_bar, Pace }

pub type BarCount = Int where 0 <= it <= max_bar

// Some bars that she has yet to learn, and the pace at which she'll learn them.
pub data Lead { bars: BarCount, pace: Pace }

// Whole days of practice.
pub fn Lead.days(self) -> Int {
  // She's never promised a day that she can't fill, and never denied one that she can.
  claim result * @pace <= @bars < (result + 1) * @pace

  @bars / @pace
}

// This compares exact fractions, so of two leads within the same day it still finds the shorter.
pub fn Lead.is_shorter_than(self, other: Lead) -> Bool { @bars * other.pace < other.bars * @pace }

// When she'll want a passage, if nothing stops her sooner.
pub type Need = ahead(Lead) | for_later | passed

pub fn Need.is_sooner_than(self, other: Need) -> Bool {
  match (self, other) {
    (:ahead(a), :ahead(b)) => a.is_shorter_than(b)
    (:ahead(_), _) | (:for_later, :passed) => true
    else => false
  }
}
