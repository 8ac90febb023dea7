// A piece drawn as a strip of bars, for sighted people. It shows nothing that the text doesn't say,
// so screen readers skip it.
import ../../share/bars { Span }
import ../../src/reports { PieceReport }
import ./forecast

table Paint | class: Literal | label: Str {
  learned   | "learned"      | "Learned"
  ready     | "ready"        | "Ready"
  beyond    | "beyond"       | "Proofread, past a gap"
  begun     | "begun"        | "On its way"
  waiting   | "waiting"      | "Needs a transcriber"
}

pub view BarStrip(piece: PieceReport) {
  live total = piece.details.bar_count

  <div class="strip" aria-hidden="true">
    for passage in piece.passages {
      paint: Paint = match passage.stage {
        :to_transcribe => :waiting
        :proofread => :beyond
        else => :begun
      }
      <Stretch span={passage.bars} total={@total} paint={paint}>
        <b>"{passage.bars.first}"</b>
      </Stretch>
    }
    if piece.place > 0 {
      <Stretch span={Span { first: 1, last: piece.place }} total={@total} paint={:learned}/>
    }
    if forecast.next_bars(piece, piece.ready.bars) is some(span) {
      <Stretch span={span} total={@total} paint={:ready}/>
    }
  </div>
}

view Stretch(span: Span, total: Int, paint: Paint, children: view()) {
  <span
    class={paint.class}
    style.left="{percent(span.first - 1, total)}%"
    style.width="{percent(span.size(), total)}%"
  >
    children()
  </span>
}

fn percent(bars: Int, total: Int) -> F64 { F64(bars) * 100.0 / F64(total) }

pub view Legend() {
  <div class="legend" aria-hidden="true">
    for paint in Paint.all { <span><i class={paint.class}></i>{paint.label}</span> }
  </div>
}
