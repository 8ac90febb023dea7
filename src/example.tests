// The example in README.md, step by step.
import test_tabs { open_tab }
import server/scenarios { wait }
import ../share/calendar { january }
import ./helpers { forecast, go_to, join_by_form }
import ./main { play }

test "three newcomers get her first passage proofread, and she hears her forecast"
    with scenarios, test_tabs {
  play(() => {
    go_to(january(8))
    clara = open_tab("/", browser: "Clara's")
    join_by_form(clara, "Clara")
    clara.click("Start my board")
    clara.click("Add a piece")
    clara.type("Title", "Nocturne")
    clara.type("Length in bars", "34")
    clara.type("Pace in bars a day", "4")
    clara.click("Add the piece")
    clara.type("Bars in each passage", "8")
    clara.click("Add passages")

    clara.click("Volunteers")
    link = "/join/{clara.value("Link").cut_last('/').1 else ""}"
    (ann, bo) = (open_tab(link, browser: "Ann's"), open_tab(link, browser: "Bo's"))
    for (tab, name) in [(ann, "Ann"), (bo, "Bo")] {
      join_by_form(tab, name)
      tab.click("Ask to help")
    }

    for name in ["Ann", "Bo"] {
      wait(2s)
      clara.click("Let {name} in")
    }

    steps = [(ann, "Transcribe", "Mark transcribed"), (bo, "Proofread", "Mark proofread")]
    for (tab, claiming, delivering) in steps {
      wait(2s)
      tab.click("See the work")
      tab.click("{claiming}: bars 1 to 8 of Nocturne")
      tab.click("{delivering}: bars 1 to 8 of Nocturne")
      tab.click("Confirm")
    }

    clara.click("My board")
    expect forecast(clara) == [
      "You have 2 days of material left in Nocturne",
      "What will stop you first is bars 9 to 16, which nobody has claimed to transcribe.",
      "You'll reach it on Monday 11 January. Nobody has promised a date.",
    ]
  })
}
