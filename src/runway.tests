import ../share/bars { span }
import ../share/stages { Stage }
import ./state { nocturne, passage }
import ./workflow { Progress }

// The nocturne has 34 bars, which she learns at 4 a day.
fn measured(place: Int, passages: [(Int, Int, Stage)]) -> (Int, Int, Span?) {
  saved = passages.map(((first, last, stage)) => passage(first, last, Progress { stage }))
  Runway { ready, gap } = measure(Piece { ..nocturne(), place }, saved)
  (ready.bars, ready.days(), gap)
}

test "her material ends at the first passage that isn't proofread, whatever is ready beyond" {
  stage: Stage = each(:to_transcribe, :transcribing, :to_proofread, :proofreading)
  expect measured(5, [
    (25, 34, :proofread),
    (9, 16, :proofread),
    (17, 24, stage),
    (1, 8, :proofread),
  ]) == (11, 2, span(17, 24))
}

test "bars that are in no passage are a gap" {
  expect measured(0, []) == (0, 0, span(1, 34))
  expect measured(0, [(1, 8, :proofread), (20, 34, :proofread), (10, 19, :proofread)])
    == (8, 2, span(9, 9))
  expect measured(11, [(1, 8, :proofread), (30, 34, :proofread), (20, 24, :to_transcribe)])
    == (0, 0, span(12, 19))
  expect measured(0, [(1, 33, :proofread)]) == (33, 8, span(34, 34))
}

test "a gap behind her doesn't count, but one that she's inside does" {
  expect measured(8, [(1, 8, :to_transcribe), (9, 34, :proofread)]) == (26, 6, none)
  expect measured(7, [(1, 8, :to_transcribe), (9, 34, :proofread)]) == (0, 0, span(1, 8))
  expect measured(34, []) == (0, 0, none)
}

test "a passage is needed until she has learned its last bar" {
  piece = Piece { ..nocturne(), place: 8 }
  expect need(piece, span(1, 8)) == :passed
  expect need(piece, each(span(1, 9), span(9, 16))) == :ahead(Lead { bars: 0, pace: 4 })
  expect need(piece, span(20, 24)) == :ahead(Lead { bars: 11, pace: 4 })

  shelved = Piece { ..piece, is_for_later: true }
  expect need(shelved, span(1, 8)) == :passed and need(shelved, span(9, 16)) == :for_later
}
