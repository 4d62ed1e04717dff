import test_tabs { BrowserTab, css, open_tab }
import ../rules/helpers { monday_morning, pleased_biscuit }
import ../steps {
  begin_again, call_on, give_the_week_up, ledger, open_home, pick_tube, scoop, scoop_and_skip,
  skip_a_night, start_a_week,
}

with test_tabs

fn forecast(tab: BrowserTab) -> List<Text> { tab.texts(css(".forecast p")) }

fn changes_left(tab: BrowserTab) -> List<Text> { tab.texts(css(".changes")) }

test "the calendar can be read before a week starts, which takes an agreed home" {
  tab = open_tab("/")
  for _ in 0..2 {
    tab.click("Week")
    expect tab.count(css(".calendar li")) == 7 and not tab.is_visible("Start a week")
    skip_a_night(tab)
  }

  agreed = open_home(pleased_biscuit())
  agreed.click("Try a week of weather")
  expect agreed.is_visible("Start a week") and forecast(agreed) == []
  expect agreed.texts(css(".calendar b"))
    == ["Monday", "Tuesday", "Wednesday", "Thursday", "Friday", "Saturday", "Sunday"]
  expect agreed.texts(css(".calendar .weather")) == [
    "Full moon: darkness −5 in rows 1–2",
    "Door ajar: draft +5 in columns D–F",
    "Calm",
    "Visitors: traffic +5 in rows 3–4",
    "Window open: draft +5 in columns A–C",
    "Hall light: darkness −5 in columns D–F",
    "Storm: draft +5 in rows 1–2",
  ]
  expect agreed.texts(css(".calendar .dish")).map(text => text.replace("Dish ", ""))
    == ["filled", "not filled", "not filled", "filled", "filled", "filled", "not filled"]
}

test "a week shows tonight, the eighth wish and the stars, and ends with what each night missed" {
  set_time_limit(2m)
  tab = open_home(pleased_biscuit())
  expect not tab.is_visible("Enough to eat")
  start_a_week(tab)
  expect forecast(tab) == ["Tonight is Monday. Full moon: darkness −5 in rows 1–2. Dish filled."]
  expect tab.is_visible("0 stars so far.") and not tab.is_visible("Start a week")

  for _ in 0..3 { scoop_and_skip(tab) }
  expect tab.is_visible("Last night met 7 of 8 wishes.") and tab.count(css(".bunting")) == 1
  expect tab.texts(css(".unmet .title")) == ["Enough to eat"]
  expect tab.texts(css(".unmet small")).map(text => text.trim()) == ["She went 4 seeds short."]

  scoop_and_skip(tab)
  expect tab.is_visible("Last night met 8 of 8 wishes.")
  tab.click("Week")
  expect tab.is_visible("1 star so far.") and tab.texts(css("[aria-current=date] b")) == ["Friday"]

  for _ in 0..3 { scoop_and_skip(tab) }
  expect tab.is_visible("The week is over, with 2 stars.") and forecast(tab) == []
  expect ["thursday", "friday"].all(day => tab.count(css("[data-day={day}] .star")) == 1)
  expect tab.count(css(".star")) == 2
    and tab.texts(css(".missed")) == [
      "Missed: Pantry in the wooden hut",
      "Missed: Bedroom in the glass tower; Pantry in the wooden hut",
      "Missed: Enough to eat (4 short)",
      "Missed: Bedroom in the glass tower; Pantry in the wooden hut",
      "Missed: Pantry in the wooden hut",
    ]
  expect ledger(tab) == ["60", "0", "0", "8", "52"]

  scoop_and_skip(tab)
  expect tab.count(css(".yours li, .hers li")) == 7
}

test "while a week runs, last night's star takes the place of Home, sweet home" {
  set_time_limit(2m)
  tab = open_home(pleased_biscuit())
  start_a_week(tab)
  var mornings = List<Text>()
  for _ in 0..7 {
    expect not tab.is_visible("Home, sweet home") and not tab.is_visible("Meet Pip")
    mornings.push(tab.texts(css(".last-star")).join(""))
    scoop(tab)
    steps.turn_lights_out(tab)
    expect tab.count(css(".last-star")) == 0
    tab.click("Skip to morning")
  }

  expect mornings == [
    "", "Monday earned no star.", "Tuesday earned no star.", "Wednesday earned no star.",
    "Thursday earned a star.", "Friday earned a star.", "Saturday earned no star.",
  ]
  expect tab.count(css(".last-star")) == 0
  tab.click("Wishes")
  tab.click("Let her have her way about the pantry")
  expect tab.is_visible("Home, sweet home") and tab.is_visible("Meet Pip")
}

test "a fourth change is refused, also after a reload, but cleaning is free" {
  set_time_limit(2m)
  tab = open_home(pleased_biscuit())
  tab.click("Glass tower at E1")
  tab.click("Take the blanket off")
  tab.click("Add a blanket (1 left)")
  start_a_week(tab)
  expect tab.is_disabled("Undo") and changes_left(tab) == ["3 changes left"]
  tab.click("Cardboard box at B3")
  tab.click("Pantry")
  expect tab.is_visible("The signs can't be moved during a week.")
  expect tab.texts(css("[data-room=hut] .sign")) == ["Pantry"]

  tab.click("Hang elsewhere")
  tab.click("Wooden hut at B1")
  expect changes_left(tab) == ["1 change left"]
  pick_tube(tab, "Narrow")
  tab.click("A1–A2, no tube")
  for _ in 0..2 {
    tab.click("Glass tower at E1")
    tab.click("Take the blanket off")
    expect tab.is_visible(
      "A week allows only three changes a day. Put something back to get one again."
    )
    expect changes_left(tab) == ["0 changes left"] and tab.count(css(".blanket")) == 1
    tab.reload()
  }

  scoop(tab)
  expect tab.count(css(".droppings")) == 0
  tab.click("Remove")
  tab.click("A1–A2, narrow tube")
  tab.click("Move")
  tab.click("Glass tower at E1")
  tab.click("Take the blanket off")
  expect tab.count(css(".blanket")) == 0
  tab.click("Undo")
  expect changes_left(tab) == ["1 change left"]
}

test "a week survives a reload and a visit, and can be given up" {
  set_time_limit(2m)
  tab = open_home(monday_morning())
  scoop_and_skip(tab)
  expect not tab.is_visible("Let her have her way about the pantry")
  tab.reload()
  call_on(tab, "Pip")
  expect forecast(tab) == []
  call_on(tab, "Biscuit")
  expect forecast(tab)
    == ["Tonight is Tuesday. Door ajar: draft +5 in columns D–F. Dish not filled."]
  tab.click("Diary")
  tab.click("Watch it again")
  expect forecast(tab) == ["Monday night. Full moon: darkness −5 in rows 1–2. Dish filled."]
  tab.click("Skip to morning")

  scoop(tab)
  tab.click("Week")
  tab.click("Give the week up")
  tab.click("Cancel")
  expect changes_left(tab) == ["3 changes left"] and tab.is_enabled("Undo")
  give_the_week_up(tab)
  expect forecast(tab) == [] and tab.is_disabled("Undo")
  tab.click("Wishes")
  expect tab.is_visible("Let her have her way about the pantry")

  skip_a_night(tab)
  expect tab.texts(css(".pile[data-peg=B1]")) == ["15"]
  expect tab.is_visible("You both agree on this home.")
}

test "starting over gives the week up" {
  tab = open_home(monday_morning())
  begin_again(tab, "Biscuit")
  expect forecast(tab) == [] and tab.is_visible("Golden Syrian · Day 1")
}
