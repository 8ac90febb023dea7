// How far something is ahead of the musician.
import ./bars { max_bar, Pace }

pub type BarCount = Int where 0 <= it <= max_bar

// Some bars that she has yet to learn, and the pace at which she'll learn them.
pub data Lead { bars: BarCount, pace: Pace }

// Whole days of practice.
pub fn Lead.days(self) -> Int {
  // She's never promised a day that she can't fill, and never denied one that she can.
  claim result * @pace <= @bars < (result + 1) * @pace

  @bars / @pace
}

// This compares exact fractions, so of two leads within the same day it still finds the shorter.
pub fn Lead.is_shorter_than(self, other: Lead) -> Bool { @bars * other.pace < other.bars * @pace }
