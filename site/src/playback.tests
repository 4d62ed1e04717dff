import test_tabs { BrowserTab, css, open_tab, wait }
import ./rules/helpers
import ./rules/home { Home }
import ./rules/sketch
import ./steps { begin_again, call_on, ledger, open_home, shows_tube, skip_a_night }

with test_tabs

fn at_night() -> BrowserTab {
  tab = open_tab("/")
  tab.set_frame_rate(5)
  tab.click("Lights out")
  tab
}

test "a night plays through to the morning, and the seeds add up in every frame" {
  tab = at_night()
  expect tab.texts(css(".caption")) == ["Wakes up in the cage."]
  var has_carried = false
  while tab.is_visible("Skip to morning") {
    counts = ledger(tab).map(text => text.to_int() else panic("that isn't a number"))
    expect counts[0] == 12 and counts[1..].sum() == 12
    if counts[2] == 6 { has_carried = true }
    wait(400ms)
  }

  expect has_carried and ledger(tab) == ["12", "0", "0", "5", "7"]
  expect tab.is_visible("Golden Syrian · Day 2")
}

test "pausing stops the clock, and fast forward triples its pace" {
  tab = at_night()
  tab.click("Pause")
  wait(1m)
  expect tab.texts(css("time")) == ["21:00"]
  tab.click("Play")
  tab.click("Fast forward")
  wait(8s)
  expect tab.is_visible("Skip to morning")
  wait(5s)
  expect tab.is_visible("Lights out")
}

test "the slider finds the moment when she's stuck" {
  tab = at_night()

  // Her tour takes 24 beats. Then she goes three tubes to the cage, fills up, and goes two more.
  tab.type("Time of night", "31")
  expect tab.texts(css(".caption")) == ["Gets stuck at the narrow tube D1–D2."]

  // D2 is at (645, 275), and she's a tenth of the way up to D1.
  expect tab.attribute(css(".runner"), "transform") == "translate(645 260)"
  expect tab.attribute(css(".runner .critter"), "data-load") == "6"
  expect tab.count(css(".droppings")) == 0 and tab.count(css(".tuft")) == 0
  tab.type("Time of night", "80")
  expect tab.texts(css("time")) == ["06:00"] and tab.count(css(".droppings")) == 1
}

test "a night that's skipped ends as one that's watched does" {
  tab = at_night()
  tab.click("Skip to morning")
  expect ledger(tab) == ["12", "0", "0", "5", "7"]
}

test "a night that moves 1,000 seeds starts, and can be skipped" {
  var hoarder = Home.built(:clover, sketch.read("C"))
  for _ in 0..200 { hoarder.lights_out() }
  roomy = sketch.read("C=S=H=N")
  for chamber, peg in roomy.chambers { hoarder.apply(:hang(chamber, peg)) }
  for gap, bore in roomy.tubes { hoarder.apply(:lay(gap, bore)) }

  tab = open_home(hoarder)
  expect tab.texts(css(".pile[data-peg=A1]")) == ["1000"]
  tab.click("Lights out")
  expect tab.texts(css(".caption")) == ["Wakes up in the cage."]
  tab.click("Skip to morning")
  expect tab.texts(css(".pile")) == ["1005"] and tab.count(css(".pile[data-peg=C1]")) == 1
  expect tab.texts(css(".met .title")).has("No abandoned piles")
}

test "so does a night of a week that moves 1,000 seeds" {
  var hoarder = helpers.pleased_biscuit()
  for _ in 1..200 { helpers.scoop_and_play(edit hoarder) }
  hoarder.start_week()

  tab = open_home(hoarder)
  expect tab.texts(css(".pile[data-peg=B1]")) == ["1000"]
  skip_a_night(tab)
  expect tab.texts(css(".pile")) == ["1005"] and tab.count(css(".pile[data-peg=B3]")) == 1
  expect tab.texts(css(".met .title")).has("Enough to eat")
}

test "and so does a night when the potty turns her out of a pantry of 1,000 seeds" {
  var hoarder = helpers.pleased_biscuit()
  for _ in 1..200 { helpers.scoop_and_play(edit hoarder) }
  hoarder.apply(:potty(:hut))

  tab = open_home(hoarder)
  expect tab.texts(css(".pile[data-peg=B1]")) == ["1000"]
  skip_a_night(tab)
  expect tab.texts(css(".pile")) == ["1005"] and tab.count(css(".pile[data-peg=B3]")) == 1
}

test "the picture shows the seeds where they are at that moment" {
  tab = at_night()

  // She has eaten three, and has carried six to the tower.
  tab.type("Time of night", "45")
  expect tab.texts(css(".caption")) == ["Hoards 6 seeds in the glass tower."]
  expect tab.texts(css(".dish .count")) == ["3"] and tab.texts(css(".pile[data-peg=B1]")) == ["6"]
  expect ledger(tab) == ["12", "3", "0", "6", "3"]
  expect tab.count(css("[data-peg=D2] .tuft")) == 4 and tab.count(css("[data-peg=E1] .tuft")) == 2
}

test "a night that's watched again shows the tubes that she had then" {
  tab = at_night()
  tab.click("Skip to morning")
  tab.click("Remove")
  tab.click("D1–D2, narrow tube")
  expect not shows_tube(tab, "D1–D2", "narrow")
  tab.click("Diary")
  tab.click("Watch it again")
  expect shows_tube(tab, "D1–D2", "narrow")
}

test "she's squeezed only in a narrow tube, and faces the way that she last went" {
  tab = at_night()
  tab.type("Time of night", "33")
  expect tab.attribute(css(".runner"), "transform") == "translate(645 200)"
  expect tab.count(css(".turn.squeezed")) == 1 and tab.count(css(".turn.left")) == 0

  // She has turned left along row 2, and is climbing the wide tube to the tower.
  tab.type("Time of night", "44")
  expect tab.attribute(css(".runner"), "transform") == "translate(345 200)"
  expect tab.count(css(".turn.squeezed")) == 0 and tab.count(css(".turn.left")) == 1
}

test "a night that's left for another hamster is over when she's visited again" {
  tab = at_night()
  tab.type("Time of night", "40")
  call_on(tab, "Pip")
  call_on(tab, "Biscuit")
  expect tab.is_visible("Golden Syrian · Day 2") and tab.is_visible("Last night met 3 of 7 wishes.")
}

type Viewing = playing | paused | from_diary

// Ways for the same night to stop being the last one, and then be so again.
type Absence = own_visit | other_tabs_visit | other_tabs_fresh_start

test "however a night is being watched, and however it's left, it doesn't come back by itself" {
  set_time_limit(4m)
  for viewing in Viewing.all {
    for absence in Absence.all {
      browser = "{viewing.name} {absence.name}"
      (other, tab) = (open_tab("/", browser: browser), open_tab("/", browser: browser))
      tab.set_frame_rate(2)
      tab.click("Lights out")
      match viewing {
        :playing => {}
        :paused => tab.click("Pause")
        :from_diary => for step in ["Skip to morning", "Diary", "Watch it again"] {
          tab.click(step)
        }
      }

      expect tab.is_visible("Golden Syrian · Night 1")
      match absence {
        :own_visit => for name in ["Pip", "Biscuit"] { call_on(tab, name) }
        :other_tabs_visit => for name in ["Pip", "Biscuit"] { call_on(other, name) }
        :other_tabs_fresh_start => {
          begin_again(other, "Biscuit")
          skip_a_night(other)
        }
      }

      expect tab.is_visible("Golden Syrian · Day 2")
      for each in [tab, other] { each.close() }
    }
  }
}
