import json
import test_tabs { css, open_tab }
import ./rules/home { Home }
import ./rules/tastes { Hamster }
import ./steps {
  badges, call_on, please_biscuit, saved_homes, saved_text, skip_a_night, store_text,
}

with test_tabs

test "a home whose seeds don't add up starts afresh" {
  tab = open_tab("/")
  skip_a_night(tab)
  text = saved_text(tab)
  store_text(tab, text.replace(`"eaten":7`, `"eaten":6`))
  tab.reload()
  expect tab.is_visible("Golden Syrian · Day 1")
}

test "a home that's saved under another hamster's name isn't taken for hers" {
  tab = open_tab("/")
  store_text(tab, `{"homes":[["biscuit",` + json.encode(Home(:pip)) + "]]}")
  skip_a_night(tab)
  expect tab.is_visible("Golden Syrian · Day 2") and tab.is_visible("Cage at C3")
}

test "the page says when a save can't be read, before anything is saved over it" {
  set_time_limit(2m)
  tab = open_tab("/")
  skip_a_night(tab)
  expect tab.count(css(".unreadable")) == 0
  text = saved_text(tab)
  one_home = "Biscuit's home couldn't be read, so she's starting afresh."
  cases = [
    (text.replace(`"eaten":7`, `"eaten":6`), one_home),
    (
      text.replace("]}", ""),
      "Your saved homes and records couldn't be read, so this is a new game.",
    ),
    (text.replace("hut", "shed"), one_home),
    (
      text.replace("biscuit", "cookie"),
      "Part of your saved game couldn't be read. The rest has been kept.",
    ),
  ]
  for (damaged, notice) in cases {
    store_text(tab, damaged)
    tab.reload()
    expect tab.texts(css(".unreadable")) == [notice]
    expect saved_text(tab) == damaged
    skip_a_night(tab)
    expect tab.count(css(".unreadable")) == 0
  }

  // No text that's kept aside takes the place of another.
  expect ["", ".2", ".3", ".4"].filter_map(end => tab.stored(:local, "floor-plan.unread{end}"))
    == cases.map(each => each.0)
}

test "a damaged home costs only that home, and its text is kept aside" {
  set_time_limit(2m)
  tab = open_tab("/")
  please_biscuit(tab)
  skip_a_night(tab)
  call_on(tab, "Pip")
  skip_a_night(tab)
  damaged = saved_text(tab).replace("teapot", "kettle")
  store_text(tab, damaged)
  tab.reload()
  expect tab.texts(css(".unreadable")) == ["Pip's home couldn't be read, so she's starting afresh."]
  expect tab.is_visible("Roborovski dwarf · Day 1") and saved_text(tab) == damaged

  skip_a_night(tab)
  tab.reload()
  expect tab.is_visible("Roborovski dwarf · Day 2") and tab.count(css(".unreadable")) == 0
  call_on(tab, "Biscuit")
  expect tab.is_visible("Golden Syrian · Day 2") and tab.is_visible("Home, sweet home")
  expect badges(tab) == ["Agreed in 1 night"]
  expect tab.stored(:local, "floor-plan.unread") == damaged
}

test "a last night with more in her cheeks than can be counted costs only that home" {
  set_time_limit(2m)
  tab = open_tab("/")
  please_biscuit(tab)
  skip_a_night(tab)
  call_on(tab, "Pip")
  skip_a_night(tab)
  evening = saved_homes(tab)[:pip].last_night?.evening else panic("she has had a night")
  var stuffed = json.encode(evening)
  for stock in [evening.seeds, evening.bedding] {
    cheeks = 4611686018427387909
    full = json.fill(`{"served":?,"dish":?,"cheeks":?}`, stock.served + cheeks, stock.dish, cheeks)
    stuffed = stuffed.replace(json.encode(stock), full)
  }

  edited = saved_text(tab).replace(json.encode(evening), stuffed)
  store_text(tab, edited)
  tab.reload()
  expect tab.texts(css(".unreadable")) == ["Pip's home couldn't be read, so she's starting afresh."]
  expect tab.is_visible("Roborovski dwarf · Day 1")
  call_on(tab, "Biscuit")
  expect tab.is_visible("Home, sweet home") and badges(tab) == ["Agreed in 1 night"]
  expect tab.stored(:local, "floor-plan.unread") == edited
}

// Biscuit's home is as new, and Pip's is damaged.
fn save_with_damage() -> Text {
  json.fill(`{"homes":[["biscuit",?],["pip",?]]}`, Home(:biscuit), Home(:pip))
    .replace("teapot", "kettle")
}

test "damage is told of and kept aside, even if the tab missed it, and its next save is a visit" {
  tab = open_tab("/")
  store_text(tab, save_with_damage(), is_heard: false)
  call_on(tab, "Duchess")
  expect tab.is_visible("Pip's home couldn't be read, so she's starting afresh.")
  expect tab.stored(:local, "floor-plan.unread") == save_with_damage()
  expect saved_homes(tab).keys() == [Hamster.biscuit]
}

test "if the storage is full, damaged text is kept aside once there's room" {
  tab = open_tab("/")
  store_text(tab, save_with_damage())
  tab.set_storage_full(true)
  call_on(tab, "Duchess")
  expect saved_text(tab) == save_with_damage()
  tab.set_storage_full(false)
  skip_a_night(tab)
  expect tab.stored(:local, "floor-plan.unread") == save_with_damage()
  expect saved_homes(tab).keys() == [Hamster.biscuit, :duchess]
}
