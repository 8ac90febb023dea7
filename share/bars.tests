pub fn span(first: Int, last: Int) -> Span { Span { first, last } }

type SmallBar = Int where 1 <= it <= 30

expect span(5, 8).words() == "bars 5 to 8" and span(5, 5).heading() == "Bar 5"
expect span(9, 16).full_name("Nocturne") == "bars 9 to 16 of Nocturne"
expect span(9, 9).full_heading("Allegro barbaro") == "Bar 9 of Allegro barbaro"
expect span(3, 20).divide(8) == [span(3, 10), span(11, 18), span(19, 20)]
expect span(max_bar, max_bar).divide(max_bar) == [span(max_bar, max_bar)]
expect span(9, 16).split_at(13) == (span(9, 12), span(13, 16))
expect span(9, 10).split_at(10) == (span(9, 9), span(10, 10))
expect span(9, 16).split_at(each(0, 9, 17)) is none
expect left_out([span(9, 12), span(3, 4)], 13) == [span(1, 2), span(5, 8), span(13, 13)]

test "dividing a span puts each bar in just one run" (a: SmallBar, b: SmallBar, size: SmallBar) {
  bars = span(min(a, b), max(a, b))
  for bar in 0..=31 {
    expect bars.divide(size).count(run => run.has(bar)) == (if bars.has(bar) { 1 } else { 0 })
  }
}

test "a bar is left out just when no span has it" (ends: List<(SmallBar, SmallBar)>) {
  spans = ends.map(((a, b)) => span(min(a, b), max(a, b)))
  for bar in 1..=30 {
    expect left_out(spans, 30).any(gap => gap.has(bar)) != spans.any(it => it.has(bar))
  }
}
