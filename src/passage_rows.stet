// The table of passages is private, and other modules reach it only through these functions. Each
// that reads a passage takes a Viewer, and claims to give only those on that Viewer's board.
part of state

// As with a Private row, whose it is isn't hidden, since it takes that to get a Viewer.
pub fn State.owner_of_passage(self, id: Text) -> Text? { @passages.get(id)?.musician_id }

pub fn State.passage(self, viewer: Viewer, id: Text) -> Passage? {
  claim result == @passage_on(viewer.musician_id(), id)

  found = try @passages.get(id)
  if found.musician_id == viewer.musician_id() { found } else { none }
}

// A piece's passages, by id.
pub fn State.passages_of(self, viewer: Viewer, piece_id: Text) -> Map<Text, Passage> {
  claim every id: Text {
    saved = @passage_on(viewer.musician_id(), id)
    result.get(id) == (if saved?.piece_id == piece_id { saved } else { none })
  }

  var found = @all_passages_of(piece_id)
  found.retain((_, it) => it.musician_id == viewer.musician_id())
  found
}

pub fn State.board_passage_count(self, viewer: Viewer) -> Int {
  @passages.count_by(it => it.musician, viewer.musician_id())
}

pub fn State.piece_passage_count(self, viewer: Viewer, piece_id: Text) -> Int {
  if @pieces.get(piece_id)?.owner != viewer.musician_id() { return 0 }
  @passages.count_by(it => it.piece, piece_id)
}

pub fn State.passages_held_by(self, viewer: Viewer, person_id: Text) -> Map<Text, Passage> {
  claim every id: Text {
    saved = @passage_on(viewer.musician_id(), id)
    result.get(id) == (if saved?.progress.holder_id() == person_id { saved } else { none })
  }

  @passages.all_with_key(it => it.holder, (viewer.musician_id(), person_id)).to_map()
}

// The oldest of the parts that are left of a passage that has been split, and its id.
pub fn State.part_of(self, viewer: Viewer, whole_id: Text) -> (Text, Passage)? {
  claim if result is some((id, part)) { @passage_on(viewer.musician_id(), id) == part }

  walk = @passages.all_with_key(it => it.whole, (viewer.musician_id(), whole_id))
  id = copy try walk.limit(1).keys().first()
  (id, try @passage(viewer, id))
}

// Whether this passage, or any part of it, is on this musician's board.
pub fn State.has_passage_or_part(self, musician_id: Text, id: Text) -> Bool {
  claim result == @has_any_of(musician_id, id)

  @passages.get(id)?.musician_id == musician_id
    or @passages.count_by(it => it.whole, (musician_id, id)) > 0
}

// The passage with this id, if it's on this musician's board. Only claims can call this.
pub spec fn State.passage_on(self, musician_id: Text, id: Text) -> Passage? {
  if @passages.row(id) is some(it) and it.musician_id == musician_id { it } else { none }
}

// The next two are `board_passage_count` and `piece_passage_count` for claims, which need no
// Viewer.
pub spec fn State.saved_board_passage_count(self, musician_id: Text) -> Int {
  @passages.rows_with(it => it.musician, musician_id).size()
}

pub spec fn State.saved_piece_passage_count(self, piece_id: Text) -> Int {
  @passages.rows_with(it => it.piece, piece_id).size()
}

fn State.all_passages_of(self, piece_id: Str) -> Map<Text, Passage> {
  @passages.all_with_key(it => it.piece, piece_id).to_map()
}

// The store's rules say who may make these changes.
pub fn State.add_passage(edit self, id: Text, passage: Passage) { @passages.insert(id, passage) }
pub fn State.put_passage(edit self, id: Text, passage: Passage) { @passages.put(id, passage) }
pub fn State.remove_passage(edit self, id: Text) { @passages.remove(id) }
