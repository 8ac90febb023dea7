// What's true of all the rows at once. rules.stet proves that every change keeps it true. These are
// only for claims, and share no helpers with the code that they judge.
part of state

pub spec fn State.is_valid(self) -> Bool {
  @passages_fit()
    and @passages_are_apart()
    and @holders_are_volunteers()
    and @events_have_passages()
}

pub proof fn new_state_is_valid() { claim State {}.is_valid() }

// The piece with this id, if it's on this musician's board.
pub spec fn State.piece_on(self, musician_id: Text, id: Text) -> Piece? {
  stored = try @pieces.row(id)
  stored.read(private_rows.read_as(musician_id))
}

pub spec fn State.saved_passage(self, id: Text) -> Passage? { @passages.row(id) }

pub spec fn State.event(self, key: (Text, Text)) -> Event? {
  stored = try @events.row(key)
  stored.read(private_rows.read_as(stored.owner))
}

pub spec fn State.passages_fit(self) -> Bool {
  every id: Text {
    if @passages.row(id) is some(it) {
      @piece_on(it.musician_id, it.piece_id) is some(piece) and it.bars.last <= piece.bar_count
    }
  }
}

spec fn are_disjoint(a: Span, b: Span) -> Bool { a.last < b.first or b.last < a.first }

pub spec fn State.passages_are_apart(self) -> Bool {
  every id: Text {
    every other_id: Text {
      if id != other_id and @passages.row(id) is some(a) and @passages.row(other_id) is some(b) {
        a.piece_id != b.piece_id or are_disjoint(a.bars, b.bars)
      }
    }
  }
}

// None of these bars is in a passage of this piece.
pub spec fn State.are_free(self, piece_id: Text, bars: Span) -> Bool {
  every id: Text {
    if @passages.row(id) is some(it) and it.piece_id == piece_id { are_disjoint(it.bars, bars) }
  }
}

spec fn State.holders_are_volunteers(self) -> Bool {
  every id: Text {
    if @passages.row(id) is some(it)
        and it.progress.stage is :transcribing | :proofreading
        and it.progress.worker_id is some(worker_id) {
      @volunteers.row((it.musician_id, worker_id)) is not none
    }
  }
}

pub spec fn State.events_have_passages(self) -> Bool {
  every key: (Text, Text) {
    if @event(key) is some(event) { @has_any_of(key.0, event.passage_id) }
  }
}

// This passage is on this musician's board, or one that was split from it is.
pub spec fn State.has_any_of(self, musician_id: Text, id: Text) -> Bool {
  @passages.row(id)?.musician_id == musician_id or any part_id: Text {
    @passages.row(part_id) is some(part)
      and part.musician_id == musician_id
      and any whole in part.wholes { whole.id == id }
  }
}
