// Runs generated actions on the real server and on a plain model, which is written from NOTES.md
// and shares none of the server's code. Each action has to be accepted by both or by neither, and
// both have to mail the same people and tell her the same things.
import calls { Edit }
import test_tabs { BrowserTab, css }
import zone
import server/scenarios { Checkpoint, TestClient, checkpoint, kill, start, wait }
import ../share/bars { span, Span }
import ../share/calendar { Calendar, january, PracticeDays }
import ../share/stages { Move, Stage }
import ./boards
import ./helpers {
  arrival, Cast, dismissal_mail, enlist, go_to, piece_has_changed, running_late, set_calendar,
  set_disabled, set_up, signed_in, volunteer,
}
import ./main { play }
import ./pieces { Details }
import ./reports { PieceReport }

table Person | title: Str {
  clara      | "Clara"
  ann        | "Ann"
  bo         | "Bo"
  cy         | "Cy"
}

type Volunteer = Person where it != :clara

type SmallBar = Int where 1 <= it <= 10

type DaysAhead = Int where -1 <= it <= 4
type FewDays = Int where 0 <= it <= 4

// An action names a passage by one of its bars.
type Action =
  | add(SmallBar, SmallBar)
  | add_in_one(SmallBar, SmallBar)
  | split(SmallBar, at: SmallBar)
  | remove(SmallBar)
  | resize(SmallBar)
  | keep_for_later_or_take_up
  | learn_up_to(SmallBar)
  | attempt(Person, Move, SmallBar)
  | advance(SmallBar, steps: SmallBar)  // by the usual moves, so that a run gets far
  | dismiss_or_enlist(Volunteer)
  | leave(Volunteer)
  | disable_or_enable(Volunteer)
  | crash
  | promise(Person?, SmallBar, days_ahead: DaysAhead)  // by its holder, if nobody is named
  | next_day
  | change_calendar(is_in_auckland: Bool, PracticeDays, allowance: FewDays)

type Actions = List<Action> where it.size <= 24

data ModelPassage {
  first: Int,
  last: Int,
  stage: Stage = :to_transcribe,
  holder: Person? = none,
  history: List<(Person, Move)> = [],
  promise: Int? = none,
  is_promise_mailed: Bool = false,
  proofread_on: Int = 0,
}

// Days are counted from 1 January 2027. It's always about noon in UTC, when Auckland is a day
// ahead. A promise is in her zone, and the other days that are kept here are in UTC.
data Model {
  clients: List<TestClient>,  // in the order of Person
  bar_count: Int = 8,
  place: Int = 0,
  volunteers: List<Person> = [:ann, :bo, :cy],
  disabled: List<Person> = [],
  listed: List<ModelPassage> = [],
  mailed: List<Person> = [],  // once for each mail since the last comparison
  change_count: Int = 0,      // moves, and additions, splits and removals of passages
  day: Int = 8,
  recorded_on: Int = 8,
  is_for_later: Bool = false,
  taken_up_on: Int = 8,
  days_ahead_of_utc: Int = 0,
  practice_days: List<Text> = [
    "Monday", "Tuesday", "Wednesday", "Thursday", "Friday", "Saturday", "Sunday",
  ],
  allowance: Int = 2,
}

// Clara has an empty waltz, and three volunteers. Her nocturne is for later.
fn set_up_model() -> (Cast, Model) {
  go_to(january(8))
  cast = set_up()
  cast.edit_piece(it => Details { ..it, is_for_later: true })
  model = Model { clients: [cast.musician, cast.ann, cast.bo, volunteer(cast.musician, "Cy")] }
  (cast.with_piece("Waltz", model.bar_count, pace: 2), model)
}

fn Model.able_volunteers(self) -> List<Person> { @volunteers.filter(it => not @disabled.has(it)) }

fn Model.position_of(self, bar: Int) -> Int? {
  @listed.find_where(it => it.first <= bar <= it.last)
}

// Returns false if the move isn't allowed.
fn ModelPassage.make(edit self, who: Person, move: Move) -> Bool {
  (is_hers, holds_it) = (who == :clara, @holder == who)
  has_transcribed = @history.has((who, :deliver_transcription))
  @stage = match (@stage, move) {
    (:to_transcribe, :claim_transcription) if not is_hers => :transcribing
    (:transcribing, :deliver_transcription) if holds_it => :to_proofread
    (:transcribing, :release) if holds_it or is_hers => :to_transcribe
    (:to_proofread, :claim_proofreading) if not is_hers and not has_transcribed => :proofreading
    (:proofreading, :deliver_proofreading) if holds_it => :proofread
    (:proofreading, :send_back) if holds_it => :to_transcribe
    (:proofreading, :release) if holds_it or is_hers => :to_proofread
    (:proofread, :reopen) if is_hers => :to_proofread
    else => return false
  }

  @holder = if @stage is :transcribing | :proofreading { who } else { none }
  @promise = none
  @history.push((who, move))
  true
}

// Makes the move if it's allowed, and mails those on her board who should hear of it.
fn Model.make(edit self, at: Int, who: Person, move: Move) -> Bool {
  holder = copy @listed[at].holder
  if not @listed[at].make(who, move) { return false }
  @change_count += 1
  if move == :deliver_proofreading { @listed[at].proofread_on = @day }
  has_its_transcriber =
    @able_volunteers().any(it => @listed[at].history.has((it, :deliver_transcription)))
  for person in [Person.clara] + @able_volunteers() {
    has_transcribed = @listed[at].history.has((person, :deliver_transcription))
    should_hear = match move {
      :claim_transcription | :claim_proofreading | :promise => false
      :deliver_transcription | :reopen => person != :clara and not has_transcribed
      :deliver_proofreading => person == :clara
      :send_back => if has_its_transcriber { has_transcribed } else { person != who }
      :release => if who == :clara { holder == person } else { person == :clara }
    }

    if should_hear { @mailed.push(person) }
  }

  true
}

// Her material and her first gap, found a bar at a time.
fn Model.outlook(self) -> (Int, Span?) {
  var bar = @place + 1
  while @position_of(bar) is some(at) and @listed[at].stage == :proofread { bar += 1 }
  ready = bar - 1 - @place
  if bar > @bar_count { return (ready, none) }
  if @position_of(bar) is some(at) { return (ready, span(@listed[at].first, @listed[at].last)) }

  var last = bar
  while last < @bar_count and @position_of(last + 1) is none { last += 1 }
  (ready, span(bar, last))
}

fn Model.reminders(self) -> List<Text> {
  able = @able_volunteers()
  var sentences = List<Text>()
  if able.size < 2 {
    sentences.push("You need two volunteers: one to transcribe, and another to proofread.")
  }

  for it in @listed {
    name = "{span(it.first, it.last).words()} of Waltz"
    if it.holder is some(who) and @disabled.has(who) {
      sentences.push("{who.title} can't sign in, and holds {name}.")
    }

    have_all_transcribed = able.all(who => it.history.has((who, :deliver_transcription)))
    if able.size >= 2 and it.stage == :to_proofread and have_all_transcribed {
      which = if able == @volunteers { "" } else { " who can sign in" }
      sentences.push(
        "All your volunteers{which} have transcribed {name}. Invite another to proofread."
      )
    }
  }

  sentences
}

// ## Dates

fn Model.today(self) -> Int { @day + @days_ahead_of_utc }

fn spelled(day: Int, pattern: Str = "%A %-d %B") -> Text {
  zone.format(pattern, january(day).start_of_day())
}

// The day on which she reaches a passage and the day that its step is due, found a day at a time.
fn Model.dates_of(self, passage: ModelPassage) -> (Int, Int)? {
  if passage.stage == :proofread or passage.last <= @place or @is_for_later { return none }
  var start = max(@recorded_on, @taken_up_on)
  if passage.first > @place + 1 {
    start = if @position_of(@place + 1) is some(at) and @listed[at].stage == :proofread {
      max(start, @listed[at].proofread_on)
    } else {
      @day
    }
  }

  var reached = start + @days_ahead_of_utc, learned = @place
  loop {
    reached += 1
    if not @practice_days.has(spelled(reached, "%A")) { continue }
    learned += 2
    if learned >= passage.first { break }
  }

  (reached, reached - 1 - (if passage.step() == "Transcription" { @allowance } else { 0 }))
}

fn ModelPassage.step(self) -> Text {
  if @stage is :to_transcribe | :transcribing { "Transcription" } else { "Proofreading" }
}

fn Model.badge(self, passage: ModelPassage) -> Text {
  if passage.last <= @place { return "Already learned" }
  (_, due) = @dates_of(passage) else return "For later"
  "{passage.step()} {if due < @today() { "was due" } else { "due" }} {spelled(due)}"
}

fn Model.counted_promise(self, passage: ModelPassage) -> Int? {
  if @disabled.has(try passage.holder) { none } else { passage.promise }
}

fn Model.arrival(self) -> Text? {
  passage = @listed[try @position_of((try @outlook().1).first)]
  (reached, due) = try @dates_of(passage)
  opening =
    "{if reached < @today() { "You needed" } else { "You'll reach" }} it on {spelled(reached)}."
  day = @counted_promise(passage) else return "{opening} Nobody has promised a date."
  who = (try passage.holder).title
  what = "promised the {passage.step().lower_ascii()} by {spelled(day)}"
  if day < @today() { return "{opening} {who} {what}, and that has passed." }
  if day <= due { return "{opening} {who} has {what}, which is in time." }
  "{opening} {who} has {what}, which is {(day - due).with_noun("day", "days")} late."
}

fn Model.running_late(self) -> List<Text> {
  var late = List<(Int, Int, Int)>()
  for it in @listed {
    (_, due) = @dates_of(it) else continue
    is_promise_bad = @counted_promise(it) is some(day) and not (@today() <= day <= due)
    if due < @today() or is_promise_bad { late.push((due, it.first, it.last)) }
  }

  late.sort()
  late.truncate(5)
  late.map(((_, first, last)) => Text("{span(first, last).heading()} of Waltz"))
}

fn Model.try_promise(edit self, cast: Cast, named: Person?, bar: Int, day: Int) {
  at = @position_of(bar) else return
  who = named else @listed[at].holder else Person.ann
  is_allowed = @listed[at].holder == who and not @disabled.has(who) and day >= @today()
  expect is_accepted(@client(who), cast.promise(bar, january(day))) == is_allowed
  if not is_allowed { return }
  @change_count += 1
  @listed[at].promise = day
  @listed[at].is_promise_mailed = false
  @listed[at].history.push((who, :promise))
  if @dates_of(@listed[at]) is some((_, due)) and day > due { @mailed.push(:clara) }
}

fn Model.mail_passed_promises(edit self) {
  today = @today()
  for edit it in @listed {
    if it.is_promise_mailed or (it.promise else today) >= today { continue }
    it.is_promise_mailed = true
    @mailed.push(:clara)
    if it.holder is some(who) and not @disabled.has(who) { @mailed.push(who) }
  }
}

fn Model.compare_dates(self, board: BrowserTab, piece: BrowserTab) {
  unfinished = @listed.filter(it => it.stage != :proofread).sorted_by(it => it.first)
  expect piece.texts(css(".passage .need")) == unfinished.map(it => @badge(it))
  expect piece.count(css(".promise")) == @listed.count(it => it.promise is not none)
  expect board.texts(css(".arrival")).first() == @arrival()
  expect board.texts(css(".running-late a")) == @running_late()
}

// ## Acting on both

fn Model.client(self, who: Person) -> TestClient { copy @clients[Int(who)] }
fn report(cast: Cast) -> PieceReport { cast.musician.send(Server.boards.piece(cast.piece_id)) }

// A 500, as from a broken rule, doesn't count as a refusal.
fn is_accepted<T: Owned>(caller: TestClient, call: calls.ExportCall<T>) -> Bool {
  status = caller.post_call(call).status()
  expect status < 500
  status == 200
}

fn Model.try_move(edit self, cast: Cast, who: Person, move: Move, bar: Int) {
  at = @position_of(bar) else return
  is_allowed = (who == :clara or @able_volunteers().has(who)) and @make(at, who, move)
  expect is_accepted(@client(who), cast.call(move, bar, note: "See bar 3.")) == is_allowed
}

fn Model.try_add(edit self, cast: Cast, first: Int, last: Int, size: SmallBar) {
  fits = last <= @bar_count and @listed.all(it => it.last < first or last < it.first)
  expect is_accepted(cast.musician, Server.passages.add(cast.piece_id, first, last, size)) == fits
  if not fits { return }
  @change_count += 1
  for bar in first..=last by size {
    @listed.push(ModelPassage { first: bar, last: min(bar + size - 1, last) })
  }
}

// Each part gets a copy of the history, by which the model also knows who has transcribed it.
fn Model.try_split(edit self, cast: Cast, bar: Int, second_start: Int) {
  at = @position_of(bar) else return
  ModelPassage { first, last, stage, history, .. } = copy @listed[at]
  is_allowed = stage == :to_transcribe and first < second_start <= last
  expect is_accepted(cast.musician, cast.split_of(bar, at: second_start)) == is_allowed
  if not is_allowed { return }
  @change_count += 1
  @listed[at] = ModelPassage { first, last: second_start - 1, history }
  @listed.push(ModelPassage { first: second_start, last, history })
}

fn Model.act(edit self, cast: Cast, action: Action) {
  (clara, piece_id) = (cast.musician, cast.piece_id)
  match action {
    :add(a, b) => @try_add(cast, min(a, b), max(a, b), size: 2)
    :add_in_one(a, b) => @try_add(cast, min(a, b), max(a, b), size: 10)
    :split(bar, at) => @try_split(cast, bar, at)
    :remove(bar) => {
      at = @position_of(bar) else return
      is_free = @listed[at].holder is none
      expect is_accepted(clara, cast.passage_removal(bar)) == is_free
      if not is_free { return }
      @change_count += 1
      @listed.remove(at)
    }
    :resize(bar_count) => {
      was = report(cast).details
      change = Edit.of(was, Details { ..was, bar_count })
      fits = @place <= bar_count and @listed.all(it => it.last <= bar_count)
      expect is_accepted(clara, Server.pieces.update(piece_id, change)) == fits
      if fits { @bar_count = bar_count }
    }
    :keep_for_later_or_take_up => {
      if @is_for_later { @taken_up_on = @day }
      @is_for_later = not @is_for_later
      cast.edit_piece(it => Details { ..it, is_for_later: @is_for_later })
    }
    :learn_up_to(bar) => {
      fits = bar - 1 <= @bar_count
      expect is_accepted(clara, Server.pieces.set_place(piece_id, Edit.of(@place, bar - 1))) == fits
      if not fits { return }
      @place = bar - 1
      @recorded_on = @day
    }
    :attempt(who, move, bar) => @try_move(cast, who, move, bar)
    :advance(bar, steps) => for (who, move) in usual_moves[..steps] {
      @try_move(cast, who, move, bar)
    }
    :dismiss_or_enlist(who) => @dismiss_or_enlist(cast, who)
    :leave(who) => @leave(cast, who)
    :disable_or_enable(who) => @disable_or_enable(who)
    :crash => {
      kill()
      start([])
    }
    :promise(who, bar, days_ahead) => @try_promise(cast, who, bar, @today() + days_ahead)
    :next_day => {
      @day += 1
      go_to(january(@day))
      @mail_passed_promises()
    }
    :change_calendar(is_in_auckland, practice_days, allowance) => {
      name = if is_in_auckland { "Pacific/Auckland" } else { "UTC" }
      set_calendar(clara, Calendar { zone: name, practice_days, allowance })
      @days_ahead_of_utc = Int(is_in_auckland)
      @practice_days = practice_days.map(it => Text(it.title))
      @allowance = allowance
      @mail_passed_promises()
    }
  }
}

const usual_moves: List<(Person, Move)> = [
  (:ann, :claim_transcription), (:ann, :deliver_transcription),
  (:bo, :claim_proofreading), (:bo, :deliver_proofreading),
  (:clara, :reopen), (:bo, :claim_proofreading), (:bo, :send_back),
  (:bo, :claim_transcription), (:bo, :deliver_transcription), (:ann, :claim_proofreading),
]

fn Model.dismiss_or_enlist(edit self, cast: Cast, who: Person) {
  if not @volunteers.has(who) {
    if @disabled.has(who) { return }  // They can't ask.
    _ = enlist(cast.musician, @client(who))
    @mailed.extend([:clara, who])
    return @volunteers.push(who)
  }

  cast.dismiss(who.title)
  @take_off_board(who, :clara)
  if not @disabled.has(who) { @mailed.push(who) }
}

fn Model.leave(edit self, cast: Cast, who: Person) {
  can_sign_in = not @disabled.has(who)
  expect is_accepted(@client(who), Server.team.leave(report(cast).musician_id)) == can_sign_in
  if can_sign_in { @take_off_board(who, who) }
}

fn Model.disable_or_enable(edit self, who: Person) {
  set_disabled(who.title, not @disabled.has(who))
  if not @disabled.has(who) { return @disabled.push(who) }
  @disabled.retain(it => it != who)
  @clients[Int(who)] = signed_in(who.title)
}

fn Model.take_off_board(edit self, who: Person, actor: Person) {
  @volunteers.retain(it => it != who)
  for at in 0..@listed.size {
    if @listed[at].holder == who { expect @make(at, actor, :release) }
  }
}

fn Model.compare_mail(edit self, since: Checkpoint) {
  wait(20s)
  for person in Person.all {
    sent = since.outgoing_calls("MAIL {person.title}@example.com")
    expect (person, sent.size) == (person, @mailed.count(it => it == person))
    if person != :clara and not @volunteers.has(person) {
      expect sent.all(
        it => it.contains(dismissal_mail)
          and not it.contains("Waltz")
          and not it.contains("/passages/")
      )
    }
  }

  @mailed.clear()
}

fn Model.compare(self, cast: Cast) {
  sent = report(cast)
  expect (sent.ready.bars, sent.gap) == @outlook()
  expect sent.passages.map(it => (it.bars, it.stage))
    == @listed.sorted_by(it => it.first).map(it => (span(it.first, it.last), it.stage))
}

fn check_against_model(actions: [Action]) {
  play(() => {
    var (cast, model) = set_up_model()
    (tab, piece_tab) =
      (cast.musician.open_tab("/"), cast.musician.open_tab("/pieces/{cast.piece_id}"))
    wait(20s)  // for the mail from setting up
    for action in actions {
      since = checkpoint()
      model.act(cast, action)
      model.compare(cast)
      model.compare_mail(since)
      expect tab.texts(css(".reminders p")).sorted() == model.reminders().sorted()
      model.compare_dates(tab, piece_tab)
    }

    for passage in model.listed {
      story = cast.musician.send(Server.boards.passage(cast.passage(passage.first).id))
      expect story.entries.map(it => (it.who, it.move))
        == passage.history.map(((who, move)) => (Text(who.title), move))
    }
  })
}

test "the server agrees with a plain model of one piece" (actions: Actions)
    with scenarios, test_tabs {
  set_time_limit(5m)
  opening: List<Action> = [
    :add(1, 6), :advance(1, 4), :advance(3, 3), :advance(5, 1), :promise(none, 3, 1),
    :promise(none, 5, 0),
  ]
  check_against_model(opening + actions)
}

test "it also agrees once a passage has been sent back and split" (actions: Actions)
    with scenarios, test_tabs {
  set_time_limit(5m)
  opening: List<Action> = [
    :add_in_one(1, 8), :advance(1, 7), :split(1, 3), :attempt(:cy, :claim_transcription, 3),
    :attempt(:clara, :release, 3), :split(3, 5), :attempt(:bo, :claim_transcription, 1),
    :attempt(:bo, :deliver_transcription, 1),
  ]
  check_against_model(opening + actions)
}

test "it also agrees once the piece has been kept for later and taken up" (actions: Actions)
    with scenarios, test_tabs {
  set_time_limit(5m)
  opening: List<Action> = [
    :add(1, 6),
    :advance(1, 4),
    :keep_for_later_or_take_up,
    :next_day,
    :learn_up_to(1),
    :next_day,
    :keep_for_later_or_take_up,
    :advance(3, 1),
    :next_day,
    :resize(9),
    :remove(5),
    :change_calendar(true, [:monday, :thursday], 1),
    :promise(none, 3, 4),
    :attempt(:clara, :reopen, 1),
  ]
  check_against_model(opening + actions)
}

// ## Removing the piece

// None of these edits the piece, since that stops a removal too (pieces.tests).
type FewActions = List<Action>
  where it.size <= 4 and it.all(action => action is not :resize(_) | :keep_for_later_or_take_up)

// Her screen is open for `earlier`, and `meanwhile` comes between her press and her answer.
fn check_removal(earlier: [Action], meanwhile: [Action], is_heard: Bool) {
  play(() => {
    var (cast, model) = set_up_model()
    model.act(cast, :add(1, 6))
    model.act(cast, :advance(1, 4))
    tab = cast.musician.open_tab("/pieces/{cast.piece_id}/edit")
    for action in earlier { model.act(cast, action) }
    wait(5s)

    tab.click("Remove this piece")
    count_at_press = model.change_count
    if not is_heard { tab.set_network(:offline, optional: true) }
    for action in meanwhile { model.act(cast, action) }
    wait(2s)
    tab.set_network(:ok)
    tab.click("Remove")
    wait(2s)
    if model.change_count != count_at_press {
      expect tab.is_visible(piece_has_changed)
      model.compare(cast)
      tab.click("Remove this piece")
      tab.click("Remove")
    }

    is_held = model.listed.any(it => it.holder is not none)
    if is_held {
      expect tab.has_text(css("body"), "Release their claim first.")
    }

    expect is_accepted(cast.musician, Server.boards.piece(cast.piece_id)) == is_held
  })
}

test "a removal is stopped by just the changes since she pressed Remove" (
  earlier: FewActions,
  meanwhile: FewActions,
  is_heard: Bool,
) with scenarios, test_tabs {
  set_time_limit(5m)
  check_removal(earlier, meanwhile, is_heard)
}

test "a removal is stopped even by changes that leave the piece looking the same"
    with scenarios, test_tabs {
  meanwhile: List<Action> = each(
    [:advance(3, 1), :attempt(:ann, :release, 3)],
    [:advance(3, 1), :leave(:ann)],
    [:attempt(:clara, :reopen, 1), :advance(1, 4)],
    [:advance(3, 1), :promise(none, 3, 0), :attempt(:ann, :release, 3)],
    [:add(7, 8), :remove(7)],
    [:remove(3), :add(3, 4)],
    [:split(3, 4), :remove(3), :remove(4), :add(3, 4)],
  )
  check_removal([:advance(5, 2)], meanwhile, is_heard: each(true, false))
}
