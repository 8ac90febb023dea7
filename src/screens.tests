// What has to hold on every screen. These find the screens by following the links, so they also
// cover any that's added later.
import test_tabs { BrowserTab, css }
import time { Date }
import server/scenarios
import ../share/calendar { january }
import ../share/stages { Move }
import ./helpers {
  add_piece, Cast, code_of, enlist, go_to, musician, set_disabled, set_up_friday, signed_in,
  volunteer,
}
import ./main { play }
import ./pieces { Details }

with scenarios

// Every kind of link is on one of these boards. Clara also volunteers for Dora, as Ann does.
fn set_up_every_link() -> Cast {
  (cast, dora) = (set_up_friday(), musician("Dora"))
  for person in [cast.musician, cast.ann] { _ = enlist(dora, person) }
  _ = add_piece(dora, "Study", 8, pace: 2, in_passages_of: 8)
  _ = add_piece(cast.musician, "Waltz", 16, pace: 2)

  // This passage has two pages of history, and its last moves stay in the news once it's split.
  for _ in 0..51 {
    for move in [Move.claim_transcription, :release] { cast.bo.send(cast.call(move, 33)) }
  }

  cast.split_at(34)
  cast.ann.send(cast.call(:claim_transcription, 9))
  cast.ann.send(cast.promise(9, january(10)))
  volunteer(cast.musician, "Cy").send(cast.call(:claim_transcription, 17))
  for name in ["Bo", "Cy"] { set_disabled(name, true) }
  cast
}

data Link { name: Text, address: Text }

// The links that Tab comes to, each with the number of presses that it takes from the top.
fn links_by_keyboard(tab: BrowserTab) -> List<(Link, Int)> {
  var found = List<(Link, Int)>()
  tab.focus("Skip to content")
  for presses in 1..=tab.count(css("a, button, input, select, textarea, [tabindex]")) {
    tab.press("tab")
    if tab.is_focused("Skip to content") { break }
    name = copy tab.texts(css("a:focus")).first() else continue
    found.push((Link { name, address: tab.attribute(css("a:focus"), "href") else "" }, presses))
  }

  found
}

fn heading(tab: BrowserTab) -> Text { tab.texts(css("h1")).join(" ") }

// Whether the tab shows what a link named, on a screen that had the heading `from`.
fn has_opened(tab: BrowserTab, name: Str, from: Str) -> Bool {
  opened = heading(tab)
  if name.strip_suffix("'s board") is some(owner) { return opened.starts_with("{owner} has ") }
  if name.strip_prefix("Add passages to ") is some(title) { return opened == title }
  if name.strip_suffix(".") is not none {
    // A move in the news opens its passage, or a part that still has that move.
    return name.lower_ascii().contains(opened.lower_ascii())
      or tab.is_visible(name.replace(" of {opened.cut_text(" of ").1 else ""}", ""))
  }

  match name {
    "Bars Ahead" | "Go to the home page" => tab.address() == "/"
    "My board" => opened.starts_with("You have ")
    "Volunteers" | "Go to your volunteers" => opened == "Your volunteers"
    "Calendar" => opened == "Your calendar"
    "Work" | "See the work" => opened == "Your work"
    "Account" => opened == "Your account"
    "Edit piece or pace" => opened == "Edit {from}"
    "The whole piece" => from.ends_with(" of {opened}")
    "Show earlier moves" => opened == from and tab.is_visible("Show the latest moves")
    "Show the latest moves" => opened == from and tab.is_visible("Show earlier moves")
    else => [name, "{name} of {from}"].has(opened)
      or "{name} ".starts_with("Open {opened.replace("Bar", "bar")} ")
  }
}

test "Tab reaches every link that she or a volunteer is shown, and Enter opens what it names"
    with test_tabs {
  set_time_limit(5m)
  is_musician = each(true, false)
  play(() => {
    cast = set_up_every_link()
    tab = (if is_musician { cast.musician } else { cast.ann }).open_tab("/nowhere")
    tab.press_in("Go to the home page", "enter")
    var addresses: List<Text> = [tab.address(), "/join/{code_of(cast.musician)}"]
    var followed = Set<Link>(), visited_count = 0
    while copy addresses.get(visited_count) is some(address) {
      visited_count += 1
      tab.visit(address)
      (from, links) = (heading(tab), links_by_keyboard(tab))
      expect links.map(it => it.0.name) == tab.texts(css("a"))
      for (link, presses) in links {
        if followed.has(link) { continue }
        followed.add(link)
        tab.visit(address)
        tab.focus("Skip to content")
        for _ in 0..presses { tab.press("tab") }
        tab.press("enter")
        expect (link.name, heading(tab), has_opened(tab, link.name, from))
          == (link.name, heading(tab), true)
        if not addresses.has(tab.address()) { addresses.push(tab.address()) }
      }
    }

    // This is the furthest link from the home page.
    expect followed.any(it => it.name == "Show the latest moves")
  })
}

test "at 320 pixels, no screen scrolls sideways, and no text sticks out or is cut off"
    with test_tabs {
  set_time_limit(5m)
  name = each("Clara", "Ann")
  play(() => {
    // The title and the instructions can't break at a space, and a year on, each date has its year.
    cast = set_up_every_link()
    cast.edit_piece(it => Details { ..it, title: "W".repeat(120), instructions: "W".repeat(1000) })
    code = code_of(cast.musician)
    go_to(Date { year: 2028, month: 1, day: 1 })
    tab = signed_in(name).open_tab("/")
    tab.resize(320, 800)
    var addresses: List<Text> = ["/", "/join/{code}"], visited_count = 0, faults = List<Text>()
    while copy addresses.get(visited_count) is some(address) {
      visited_count += 1
      tab.visit(address)
      for selector in ["html", ".card", ".list > li", "tbody tr", "h1, h2, h3, p, small, .badge"] {
        if tab.count(css(selector)) > 0 and tab.overflows_horizontally(css(selector)) {
          faults.push("{selector} in {heading(tab).first_bytes(30)}")
        }
      }

      for (link, _) in links_by_keyboard(tab) {
        if not addresses.has(link.address) { addresses.push(link.address) }
      }
    }

    expect faults == []
  })
}
