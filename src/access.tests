import calls { Edit }
import time { Date }
import server/access_test { Customer }
import server/scenarios { TestClient, anonymous }
import server/two_worlds
import ../share/calendar { Calendar, first_calendar, Weekday }
import ./boards
import ./calendars
import ./helpers {
  add_passages, add_piece, Cast, code_of, enlist, invited, joined, musician, piece_removal,
  set_calendar, set_up, signed_in, volunteer,
}
import ./main { play }
import ./passages
import ./people
import ./pieces { Details }
import ./team

// This fails if a user can see or change what's another's, or use what's only for staff. It finds
// each export by itself.
test "each route keeps users apart" with scenarios {
  set_time_limit(5m)
  access_test.run(play, set_up_users, [
    :shared("/_calls/account/join"),
    :shared("/_calls/reset/*"),
    // An invitation link works for whoever has it.
    :shared_input("POST /_calls/team/invitation", "code"),
    :shared_input("POST /_calls/team/ask", "code"),
  ])
}

// The test above lets a `:shared` route send anything. This one plays a scene twice, changing only
// a secret, and fails if any route then sends an outsider something different.
test "only staff can tell what a member's email address is" with scenarios {
  set_time_limit(5m)
  two_worlds.run(play, worlds => {
    (admin, (bo, _)) = (signed_in("admin"), invited("bo"))
    _ = worlds.secretly_either(
      owner: admin,
      outsiders: [bo, anonymous()],
      () => admin.post_call(Server.people.invite("Ann", "ann@example.com", :member)),
      () => admin.post_call(Server.people.invite("Ann", "amy@example.com", :member)),
    )
    try_a_calendar(bo)
  })
}

// two_worlds can't make up a calendar, so this shows it one.
fn try_a_calendar(outsider: TestClient) {
  _ = outsider.post_call(Server.calendars.update(Edit.of(first_calendar, first_calendar)))
}

// Scenes begin on 1 March.
const promised_day = Date { year: 2027, month: 3, day: 10 }

type Happening = claim_made | piece_added | passage_added | place_recorded | calendar_set

// In these tests Cy is invited, which shows two_worlds how to call reset/set_password.
test "nobody off her board can tell what's happening on it, not even an admin" with scenarios {
  set_time_limit(10m)
  happening = each(Happening.all)
  two_worlds.run(play, worlds => {
    (cast, asking, dismissed) = (set_up(), musician("Mal"), invited("cy").0)
    cast.musician.send(Server.team.dismiss(enlist(cast.musician, dismissed)))
    asking.send(Server.team.ask(code_of(cast.musician), ""))
    waltz = add_piece(cast.musician, "Waltz", 16, pace: 2)
    claiming = cast.call(:claim_transcription, 1, note: "The score is in our folder.")
    fugue = Details { title: "Fugue", bar_count: 9, pace: 1 }
    abroad = Calendar { ..first_calendar, zone: "Pacific/Auckland" }
    outsiders = [asking, dismissed, signed_in("admin"), anonymous()]
    _ = worlds.secretly(owner: cast.musician, outsiders: outsiders, () => match happening {
      :claim_made => cast.ann.post_call(claiming)
      :piece_added => cast.musician.post_call(Server.pieces.add(fugue, 0))
      :passage_added => cast.musician.post_call(Server.passages.add(waltz, 1, 8, none))
      :place_recorded => cast.musician.post_call(Server.pieces.set_place(waltz, Edit.of(0, 4)))
      :calendar_set =>
        cast.musician.post_call(Server.calendars.update(Edit.of(first_calendar, abroad)))
    })

    // This brings the id of any new passage into the scene, for the outsiders to try.
    _ = cast.musician.send(Server.boards.piece(waltz))
  })
}

test "her volunteers can't tell that someone is asking to help" with scenarios {
  set_time_limit(5m)
  two_worlds.run(play, worlds => {
    (clara, cy) = (musician("Clara"), invited("cy").0)
    asking = Server.team.ask(code_of(clara), "My number is 555 0100.")
    bo = volunteer(clara, "Bo")
    _ = worlds.secretly(owner: clara, outsiders: [bo], () => cy.post_call(asking))
    try_a_calendar(bo)
  })
}

test "her volunteers can't tell what another told her when they asked" with scenarios {
  set_time_limit(5m)
  two_worlds.run(play, worlds => {
    (clara, cy) = (musician("Clara"), invited("cy").0)
    (code, bo) = (code_of(clara), volunteer(clara, "Bo"))
    _ = worlds.secretly_either(
      owner: clara,
      outsiders: [bo],
      () => cy.post_call(Server.team.ask(code, "My number is 555 0100.")),
      () => cy.post_call(Server.team.ask(code, "My number is 555 0199.")),
    )
    clara.send(Server.team.let_in(clara.send(Server.team.mine()).asking[0].id))
    try_a_calendar(bo)
  })
}

test "her volunteers can't tell that one of them is disabled" with scenarios {
  set_time_limit(5m)

  // Signing in tells whoever has Cy's own password.
  two_worlds.run(play, except: ["POST /_calls/account/sign_in"], worlds => {
    (cast, admin, (cy, cy_id)) = (set_up(), signed_in("admin"), invited("cy"))
    _ = enlist(cast.musician, cy)
    cast.dismiss("Bo")

    // Cy has promised one passage, and is the only one who could proofread another.
    cast.transcribe(1)
    cy.send(cast.call(:claim_transcription, 9))
    cy.send(cast.promise(9, promised_day))
    disabling = Server.people.set_disabled(cy_id, true)
    _ = worlds.secretly(owner: admin, outsiders: [cast.ann], () => admin.post_call(disabling))
    try_a_calendar(cast.ann)
  })
}

// List what a lower role may use after `except`, so that a route that's added later is refused too.
const only_for_admins = """
  /_calls/people/* except /_calls/people/list /_calls/people/invite /_calls/people/withdraw
  /_calls/people/set_disabled
  """

// This is called for each of two users, on one server. If the test can't make an export work, it
// prints a line to add here, and a release waits for that.
fn set_up_users(name: Str) -> Customer {
  (user, signed_out, admin) = (musician(name), joined("old-{name}"), signed_in("admin"))
  expect signed_out.post("/_calls/sign_out", "").status() == 204
  ((clerk, _), (leaver, leaver_id)) =
    (invited("clerk-{name}", :staff), invited("left-{name}", :staff))
  piece_id = add_piece(user, "A nocturne for {name}", 34, pace: 4)
  add_passages(user, piece_id, 1, 24)
  cast = Cast {
    musician: user,
    ann: volunteer(user, "ann-{name}"),
    bo: volunteer(user, "bo-{name}"),
    piece_id,
  }

  // A calendar has no room for a name, so a zone of their own tells the two users apart.
  zones = user.send(Server.calendars.mine()).zones
  own_zone = zones[name.bytes.sum(byte => Int(byte)) % zones.size]
  for day in Weekday.all {
    set_calendar(user, Calendar { zone: own_zone, practice_days: [day], allowance: 2 })
  }

  dismissed = joined("gone-{name}")
  (dismissed_id, _) = (enlist(user, dismissed), enlist(user, leaver))
  make_every_move(cast, "A note for {name}")
  cast.split_at(21)
  cast.leave(cast.bo)
  cast.bo.send(Server.team.ask(code_of(user), "I'd like to help {name} again."))
  _ = (cast.ann.send(Server.boards.helped()), cast.bo.send(Server.boards.my_parts()))
  _ = cast.ann.send(Server.boards.my_musicians())
  user.send(piece_removal(user, add_piece(user, "A waltz for {name}", 8, pace: 2)))
  Customer {
    people: [copy user, copy cast.ann, copy cast.bo],
    staff: [copy admin, copy clerk],  // They may see every user's data.
    staff_only: ["/_calls/people/*"],
    refused: [(signed_out, "/_calls/account/my_name"), (clerk, only_for_admins)],
    leavers: [
      (leaver, admin.new_call(Server.people.set_disabled(leaver_id, true))),
      (dismissed, user.new_call(Server.team.dismiss(dismissed_id))),
    ],
  }
}

fn make_every_move(cast: Cast, note: Str) {
  cast.finish(1)
  cast.musician.send(cast.call(:reopen, 1, note))
  cast.bo.send(cast.call(:claim_proofreading, 1))
  cast.bo.send(cast.call(:send_back, 1, note))
  cast.ann.send(cast.call(:claim_transcription, 1))
  cast.ann.send(cast.promise(1, promised_day, note))
  cast.ann.send(cast.call(:release, 1))
}
