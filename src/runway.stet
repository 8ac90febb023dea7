// How far the musician can go in one piece, and what stops her there. The claims hold for any list
// of passages, in any order.
import time { Date }
import zone { Zone }
import ../share/bars { Bar, Place, Span }
import ../share/calendar { Calendar }
import ../share/deadlines { day_reached, Start }
import ../share/lead { Lead, Need }
import ./state { Passage, Piece }

// `gap` is the first missing passage, or a run of bars that's in no passage. It's none if the piece
// is ready to its end.
pub data Runway { ready: Lead, gap: Span? }

spec fn is_proofread(bar: Int, passages: [Passage]) -> Bool {
  any it in passages {
    it.progress.stage == :proofread and it.bars.first <= bar <= it.bars.last
  }
}

spec fn is_in_a_passage(bar: Int, passages: [Passage]) -> Bool {
  any it in passages { it.bars.first <= bar <= it.bars.last }
}

pub fn measure(piece: Piece, passages: [Passage]) -> Runway {
  spec next = piece.place + result.ready.bars + 1

  // Her material is the proofread bars after her place, and it only ends at a gap or the last bar.
  claim every bar in piece.place + 1..next { is_proofread(bar, passages) }
  claim not is_proofread(next, passages)
  claim result.ready.pace == piece.pace

  // She's never told that all is well while a bar ahead of her is missing.
  claim (result.gap is none)
    == (every bar in piece.place + 1..=piece.bar_count { is_proofread(bar, passages) })

  // The gap has the first bar that she lacks, and is a passage whenever one has that bar.
  claim if result.gap is some(gap) {
    gap.first <= next <= gap.last
      and (any it in passages { it.bars == gap }) == is_in_a_passage(next, passages)
  }

  // Otherwise it runs from that bar up to the next passage, or to the piece's end.
  claim if result.gap is some(gap) and not is_in_a_passage(next, passages) {
    gap.first == next
      and (every bar in gap.first..=gap.last { not is_in_a_passage(bar, passages) })
      and (is_in_a_passage(gap.last + 1, passages) or gap.last == piece.bar_count)
  }

  // She's never told of a bar that the piece doesn't have.
  claim if every it in passages { it.bars.last <= piece.bar_count } {
    next <= piece.bar_count + 1 and (result.gap?.last else 0) <= piece.bar_count
  }

  reach = last_ready_bar(piece.place, passages)
  Runway {
    ready: Lead { bars: reach - piece.place, pace: piece.pace },
    gap: if reach < piece.bar_count { gap_at(reach + 1, piece.bar_count, passages) } else { none },
  }
}

fn last_ready_bar(place: Place, passages: [Passage]) -> Place {
  var reach = place
  while passages.first_where(it => it.progress.stage == :proofread and it.bars.has(reach + 1))
      is some(found) {
    reach = found.bars.last
  }

  reach
}

fn gap_at(bar: Bar, bar_count: Bar, passages: [Passage]) -> Span {
  if passages.first_where(it => it.bars.has(bar)) is some(missing) { return missing.bars }

  following = passages.filter(it => it.bars.first > bar).map(it => it.bars.first).min()
  Span { first: bar, last: if following is some(first) { first - 1 } else { bar_count } }
}

pub fn need(piece: Piece, bars: Span) -> Need {
  spec is_learned = every bar in bars.first..=bars.last { bar <= piece.place }

  // The lead ends just before the first of these bars that she has yet to learn.
  claim match result {
    :passed => is_learned
    :for_later => not is_learned and piece.is_for_later
    :ahead(lead) => not is_learned
      and not piece.is_for_later
      and lead.pace == piece.pace
      and piece.place + lead.bars + 1 == max(bars.first, piece.place + 1)
  }

  // A volunteer who takes all the days that they're given never keeps her waiting.
  claim if result is :ahead(lead) {
    every bar in piece.place + 1..=piece.place + lead.days() * piece.pace { bar < bars.first }
  }

  if bars.last <= piece.place { return :passed }
  if piece.is_for_later { return :for_later }
  :ahead(Lead { bars: max(0, bars.first - 1 - piece.place), pace: piece.pace })
}

// The starting dates in one piece. She can't begin without her next bar, so the passages after that
// bar's wait for it.
pub data Starts { next_bar: Int, at_next_bar: Start, after_it: Start }

pub fn starts(piece: Piece, passages: [Passage], her_zone: Zone) -> Starts {
  next_bar = piece.place + 1
  began_at = max(piece.place_recorded_at, piece.taken_up_at else piece.place_recorded_at)
  ready = passages.first_where(it => it.progress.stage == :proofread and it.bars.has(next_bar))
  Starts {
    next_bar,
    at_next_bar: :on(her_zone.to_local(began_at).date),
    after_it: if ready is some(it) {
      :on(her_zone.to_local(max(it.moved_at, began_at)).date)
    } else {
      :today
    },
  }
}

pub fn Starts.of(self, bars: Span) -> Start {
  if bars.first <= @next_bar { @at_next_bar } else { @after_it }
}

// The day on which she comes to the gap, whether or not it's a passage.
pub fn Runway.gap_date(self, from: Starts, her_calendar: Calendar) -> Date? {
  // It never counts from today, since either the gap has her next bar or that bar is proofread.
  proved require if @gap is some(bars) { from.of(bars) != :today }

  :on(starting_date) = from.of(try @gap) else panic("a gap has a starting date")
  day_reached(her_calendar, starting_date, @ready)
}
