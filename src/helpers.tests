// What scenes share. A scene takes `play` from main.tests, and its other helpers from here.
//
// `Server.FILE.NAME(…)` makes the call that the page would. A client's `send` sends it and returns
// the result, or fails as it would on the page. `post_call` returns the whole reply.
import calls { Edit, Seen }
import test_tabs { BrowserTab, css }
import time { Date }
import server/scenarios {
  Checkpoint, Reply, TestClient, anonymous, as_user, becomes_true, checkpoint, last_as_reply,
  move_clock, wait,
}
import ../share/bars { Span }
import ../share/calendar { Calendar, january, Weekday }
import ../share/joining { anyone_may_join }
import ../share/stages { Move }
import ./account
import ./boards
import ./calendars
import ./passages
import ./people
import ./pieces { Details }
import ./reports { PassageReport }
import ./reset
import ./roles { Role }
import ./team
import ./work

// ## Accounts

pub fn joined(name: Str) -> TestClient {
  if not anyone_may_join { return invited(name).0 }
  since = checkpoint()
  _ = post_join(name, none)
  as_user(name).with_login(post_join(name, mailed_code(name, since)))
}

pub fn post_join(name: Str, code: Text?) -> Reply {
  anonymous().post_call(Server.account.join(name, "{name}@example.com", "a-password", code))
}

// Returns the code in the newest mail to them, which starts with that or with a link that ends in
// it.
pub fn mailed_code(name: Str, since: Checkpoint) -> Text {
  to_them: Text = "MAIL {name.lower_ascii()}@example.com"
  expect becomes_true(20s, () => not since.outgoing_calls(to_them).is_empty())
  line = copy last_as_reply(since.outgoing_calls(to_them)).body.lines()[0]
  Text(line.cut('#').1 else line)
}

// The settings in `play` add an admin, who is `signed_in("admin")`.
pub fn signed_in(name: Str) -> TestClient {
  signing_in = Server.account.sign_in("{name}@example.com", "a-password")
  as_user(name).with_login(anonymous().post_call(signing_in))
}

pub fn join_by_form(tab: BrowserTab, name: Str) {
  if not anyone_may_join {
    _ = invited(name)
    return sign_in_by_form(tab, name, "a-password")
  }

  tab.click("Create an account")
  tab.type("Email", "{name}@example.com")
  tab.type("Name", name)
  tab.type("Password", "a-password")
  since = checkpoint()
  tab.click("Join")
  tab.type("Code", mailed_code(name, since))
  tab.click("Join")
}

pub fn sign_in_by_form(tab: BrowserTab, name: Str, password: Str) {
  tab.type("Email", "{name}@example.com")
  tab.type("Password", password)
  tab.click("Sign in")
}

// Returns someone whom the admin has invited, and their account's id.
pub fn invited(name: Str, role: Role = :member) -> (TestClient, Text) {
  (admin, since) = (signed_in("admin"), checkpoint())
  admin.send(Server.people.invite(name, "{name}@example.com", role))
  anonymous().send(Server.reset.set_password(mailed_code(name, since), "a-password"))
  (signed_in(name), account_id(admin, name))
}

pub fn account_id(staff: TestClient, name: Str) -> Text {
  everyone = staff.send(Server.people.list())
  found = everyone.first_where(it => it.email.equals_no_case_ascii("{name}@example.com"))
  found?.id else panic("not listed")
}

// The admin disables or enables the account that has this name.
pub fn set_disabled(name: Str, is_disabled: Bool) {
  admin = signed_in("admin")
  admin.send(Server.people.set_disabled(account_id(admin, name), is_disabled))
}

// ## A board and its team

// Someone who has joined and started a board.
pub fn musician(name: Str) -> TestClient {
  client = joined(name)
  client.send(Server.boards.start())
  client
}

pub fn code_of(owner: TestClient) -> Text { owner.send(Server.team.mine()).invitation_code }

// Puts someone on the owner's board, and returns their id.
pub fn enlist(owner: TestClient, person: TestClient) -> Text {
  person.send(Server.team.ask(code_of(owner), ""))
  id = copy owner.send(Server.team.mine()).asking[0].id
  owner.send(Server.team.let_in(id))
  id
}

pub fn volunteer(owner: TestClient, name: Str) -> TestClient {
  person = joined(name)
  _ = enlist(owner, person)
  person
}

// ## Pieces

// Returns the piece's id. It has no passages unless their size is given.
pub fn add_piece(
  owner: TestClient,
  title: Str,
  bar_count: Int,
  pace: Int,
  place: Int = 0,
  in_passages_of: Int? = none,
  is_for_later: Bool = false,
) -> Text {
  id = owner.send(Server.pieces.add(Details { title, bar_count, pace, is_for_later }, place))
  if in_passages_of is some(size) { add_passages(owner, id, 1, bar_count, size) }
  id
}

pub fn add_passages(owner: TestClient, piece_id: Str, first: Int, last: Int, size: Int = 8) {
  _ = owner.send(Server.passages.add(piece_id, first, last, size))
}

// The call that her page would make if she pressed Remove now.
pub fn piece_removal(owner: TestClient, id: Str) -> calls.ExportCall<()> {
  details = owner.send(Server.pieces.to_edit(id))
  Server.pieces.remove(id, Seen.of(details), Seen.of(owner.send(Server.pieces.contents(id))))
}

pub const piece_has_changed =
  "That piece has changed, so it hasn't been removed. Please look at it again."

// ## Dates

// Scenes begin on 1 March 2027. This sets the server's clock to an hour of another day, in UTC.
pub fn go_to(day: Date, hour: Int = 12) {
  move_clock(day.start_of_day() + 1h * hour - Moment.epoch() - 1ms * checkpoint().at)
  wait(3s)
}

pub const weekdays: List<Weekday> = [:monday, :tuesday, :wednesday, :thursday, :friday]

pub fn calendar_of(owner: TestClient) -> Calendar { owner.send(Server.calendars.mine()).calendar }

pub fn set_calendar(owner: TestClient, calendar: Calendar) {
  _ = owner.send(Server.calendars.update(Edit.of(calendar_of(owner), calendar)))
}

pub fn set_zone(owner: TestClient, zone: Str) {
  set_calendar(owner, Calendar { ..calendar_of(owner), zone })
}

// ## The cast

// A musician, her two volunteers, and the piece of hers that these methods act on.
pub data Cast { musician: TestClient, ann: TestClient, bo: TestClient, piece_id: Text }

// Clara's nocturne has 34 bars in passages of 8, and she learns 4 bars a day.
pub fn set_up() -> Cast {
  clara = musician("Clara")
  piece_id = add_piece(clara, "Nocturne", 34, pace: 4, in_passages_of: 8)
  Cast { musician: clara, ann: volunteer(clara, "Ann"), bo: volunteer(clara, "Bo"), piece_id }
}

// It's noon on Friday 8 January. She recorded place 0 today, and bars 1 to 8 were proofread today.
pub fn set_up_friday() -> Cast {
  go_to(january(8))
  cast = set_up()
  cast.finish(1)
  cast
}

// The account id of the volunteer who has this name.
pub fn Cast.id_of(self, name: Str) -> Text {
  volunteers = @musician.send(Server.team.mine()).volunteers
  volunteers.first_where(it => it.name == name)?.id else panic("no volunteer has that name")
}

pub fn Cast.dismiss(self, name: Str) { @musician.send(Server.team.dismiss(@id_of(name))) }

pub fn Cast.leave(self, person: TestClient) {
  person.send(Server.team.leave(person.send(Server.boards.piece(@piece_id)).musician_id))
}

// The same people, with a piece that she adds to her board.
pub fn Cast.with_piece(
  self,
  title: Str,
  bar_count: Int,
  pace: Int,
  place: Int = 0,
  in_passages_of: Int? = none,
) -> Cast {
  Cast { ..self, piece_id: add_piece(@musician, title, bar_count, pace, place, in_passages_of) }
}

pub fn Cast.add_passages(self, first: Int, last: Int, size: Int = 8) {
  add_passages(@musician, @piece_id, first, last, size)
}

pub fn Cast.record_place(self, place: Int) {
  was = @musician.send(Server.boards.piece(@piece_id)).place
  _ = @musician.send(Server.pieces.set_place(@piece_id, Edit.of(was, place)))
}

pub fn Cast.edit_piece(self, change: fn(Details) -> Details) {
  was = @musician.send(Server.pieces.to_edit(@piece_id))
  _ = @musician.send(Server.pieces.update(@piece_id, Edit.of(was, change(was))))
}

// The passage that has this bar.
pub fn Cast.passage(self, bar: Int) -> PassageReport {
  listed = @musician.send(Server.boards.piece(@piece_id)).passages
  listed.first_where(it => it.bars.has(bar)) else panic("no passage has that bar")
}

pub fn Cast.call(self, move: Move, bar: Int, note: Str = "") -> calls.ExportCall<()> {
  seen = @passage(bar)
  Server.work.make_move(seen.id, Seen.of(seen.revision), move, note)
}

pub fn Cast.promise(self, bar: Int, day: Date, note: Str = "") -> calls.ExportCall<()> {
  seen = @passage(bar)
  Server.work.make_move(seen.id, Seen.of(seen.revision), :promise, note, day)
}

// Ann transcribes the passage that has this bar.
pub fn Cast.transcribe(self, bar: Int) {
  @ann.send(@call(:claim_transcription, bar))
  @ann.send(@call(:deliver_transcription, bar))
}

// Ann transcribes it, and Bo proofreads it.
pub fn Cast.finish(self, bar: Int) {
  @transcribe(bar)
  @bo.send(@call(:claim_proofreading, bar))
  @bo.send(@call(:deliver_proofreading, bar))
}

// The call that removes the passage which has this bar.
pub fn Cast.passage_removal(self, bar: Int) -> calls.ExportCall<()> {
  seen = @passage(bar)
  Server.passages.remove(seen.id, Seen.of(seen.revision))
}

pub fn Cast.remove_passage(self, bar: Int) { @musician.send(@passage_removal(bar)) }

// The call that splits the passage which has the bar `within`.
pub fn Cast.split_of(self, within: Int, at: Int) -> calls.ExportCall<(Span, Span)> {
  seen = @passage(within)
  Server.passages.split(seen.id, Seen.of(seen.revision), at)
}

// Splits the passage that has this bar, so that the second part starts there.
pub fn Cast.split_at(self, bar: Int) { _ = @musician.send(@split_of(bar, at: bar)) }

// ## What a screen says

// The sentences at the top of a board, as they are at this moment.
pub fn forecast(tab: BrowserTab) -> List<Text> { tab.texts(css(".forecast hgroup > *")) }

// The next three wait for the screen to catch up.
pub fn arrival(tab: BrowserTab) -> Text {
  wait(3s)
  tab.texts(css(".arrival")).join("")
}

pub fn running_late(tab: BrowserTab) -> List<Text> {
  wait(3s)
  tab.texts(css(".running-late a"))
}

// Those on a piece's screen. A proofread passage has none.
pub fn due_dates(tab: BrowserTab) -> List<Text> {
  wait(3s)
  tab.texts(css(".passage .need"))
}

// ## Mail

// The first line of each mail to this person, at their address as they typed it.
pub fn mail_to(name: Str, since: Checkpoint) -> List<Text> {
  wait(20s)
  sent = since.outgoing_calls("MAIL {name}@example.com")
  List.filled_by(sent.size, i => Text(last_as_reply(sent[..i + 1]).body.lines()[0]))
}

pub fn quiet_moment() -> Checkpoint {
  wait(20s)
  checkpoint()
}

pub const dismissal_mail =
  "Clara has removed you from their board. Any passages that you held have been released."
