import json
import ./diary
import ./helpers { gap, last_night, monday_morning, peg, piles, pleased_biscuit, scoop_and_play }
import ./home { Change, Home, Refusal }
import ./parts { Chamber }
import ./plan { Plan }
import ./grid

fn week_of(current: Home) -> Week { current.week else panic("there's no week") }

fn missed_titles(current: Home) -> List<Text> {
  week_of(current).missed.map(night => night.map(wish => wish.calendar_title()).join(", "))
}

// What's said under the eighth wish, or none if last night wasn't judged by it.
fn food_detail(current: Home) -> Text? {
  judged = wishes.for_night(current, last_night(current))
  helpers.detail(current, try judged.first_where(wish => wish is :food(_)))
}

fn hoard(current: Home) -> Int {
  current.seeds.at(:pile(current.peg_used_as(:pantry) else panic("she has had a night")))
}

fn meals(current: Home) -> List<Text> {
  diary.entries(last_night(current)).map(entry => entry.text).filter(text => text.contains("ats "))
}

test "a week in which nothing is changed earns two stars" {
  var built = monday_morning(), dawns = List<Text>()
  for _ in 0..7 {
    expect built.is_in_week()
    scoop_and_play(edit built)
    chosen = last_night(built).choice
    dawns.push("{chosen.bed.name} {chosen.pantry.name} {hoard(built)}")
  }

  expect dawns == [
    "tower carton 10", "hut carton 3", "tower hut 0", "tower hut 5", "tower hut 10",
    "hut carton 15", "tower carton 8",
  ]
  (bed, pantry) = ("Bedroom in the glass tower", "Pantry in the wooden hut")
  expect missed_titles(built)
    == [pantry, "{bed}, {pantry}", "Enough to eat (4 short)", "", "", "{bed}, {pantry}", pantry]
  expect week_of(built).stars() == 2 and not built.is_in_week()
  expect (built.seeds.served, built.seeds.eaten) == (60, 52)
}

test "a well-kept week earns seven stars, and the night after it is an ordinary one" {
  var built = pleased_biscuit()
  scoop_and_play(edit built)
  built.start_week()
  built.apply(:lay(gap("B2", "B3"), :wide))
  scoop_and_play(edit built)
  built.apply(:lay(gap("D1", "E1"), :narrow))
  seen = built.tonight()
  expect [seen.room(:tower), seen.room(:hut)].all(room => seen.score(:bed, room, :tower) == 9)
  for _ in 1..7 { scoop_and_play(edit built) }
  expect week_of(built).stars() == 7 and piles(built.seeds) == ["B1 9"]

  scoop_and_play(edit built)
  evening = last_night(built).evening
  expect built.week is none and evening.outlook.weekday is none and evening.seeds.dish == 12
  expect food_detail(built) is none and piles(built.seeds) == ["B1 14"]
}

test "when her hoard runs out she eats the nearest pile, and no more than she needs" {
  var built = monday_morning()
  built.apply_all([:lay(gap("B3", "C3"), :narrow), :lay(gap("B2", "C2"), :narrow)])
  scoop_and_play(edit built)
  expect piles(built.seeds) == ["B2 3", "B3 2", "C3 5"]

  scoop_and_play(edit built)
  expect meals(built) == [
    "Eats 2 seeds in the cardboard box.",
    "Still hungry, she eats 5 seeds from a pile in the cage.",
  ]
  expect food_detail(built) == "" and piles(built.seeds) == ["B2 3"]

  scoop_and_play(edit built)
  expect meals(built) == ["Still hungry, she eats 3 seeds from a pile in the tubes at B2."]
  expect food_detail(built) == "She went 4 seeds short."
}

test "a dish that isn't filled keeps what was swept into it" {
  var built = monday_morning()
  built.apply(:lay(gap("B3", "C3"), :narrow))
  scoop_and_play(edit built)
  expect piles(built.seeds) == ["B3 2", "C3 8"]

  built.apply(:sweep(:seeds, peg("C3")))
  scoop_and_play(edit built)
  expect meals(built) == ["Eats 3 seeds in the cage.", "Eats 4 seeds in the cardboard box."]
  expect piles(built.seeds) == ["C3 3"] and built.seeds.served == 24
  expect last_night(built).shortfall() == 0
}

test "she goes short if her hoard is cut off" {
  var built = monday_morning()
  scoop_and_play(edit built)
  built.apply(:lift(gap("B3", "C3")))
  scoop_and_play(edit built)
  expect meals(built).is_empty() and last_night(built).shortfall() == 7
  expect piles(built.seeds) == ["B3 10"]
}

test "the hay rack is filled even when the dish isn't" {
  var built = monday_morning()
  scoop_and_play(edit built)
  built.apply(:lay(gap("C2", "D2"), :narrow))
  built.apply(:lift(gap("D1", "D2")))
  scoop_and_play(edit built)
  expect built.bedding.dish == 0
  scoop_and_play(edit built)
  evening = last_night(built).evening
  expect (evening.seeds.dish, evening.bedding.dish) == (0, 6)
}

test "a week starts only while we agree, and no other is running" {
  var first = Home(:biscuit), built = pleased_biscuit()
  expect first.start_week() fails Refusal.not_agreed
  first.lights_out()
  expect first.start_week() fails Refusal.not_agreed

  built.apply(:cover(:tower, false))
  expect built.start_week() fails Refusal.not_agreed
  built.apply(:cover(:tower, true))
  built.start_week()
  expect built.start_week() fails Refusal.week_is_running
}

test "going hungry costs the star, but not the agreement" {
  var built = monday_morning()
  for _ in 0..3 { scoop_and_play(edit built) }
  expect built.is_agreed() and week_of(built).stars() == 0
}

test "a week that's given up leaves the home as it is, and the next night is an ordinary one" {
  var built = monday_morning()
  scoop_and_play(edit built)
  before = copy built
  built.give_up_week()
  expect built.week is none and (built.plan, built.seeds) == (before.plan, before.seeds)
  expect last_night(built).evening.outlook.weekday == :monday

  scoop_and_play(edit built)
  expect piles(built.seeds) == ["B1 15"] and built.is_agreed()
}

test "after Sunday, moving a sign changes no star, and a new week starts with none" {
  var built = monday_morning()
  for _ in 0..7 { scoop_and_play(edit built) }
  before = missed_titles(built)
  built.apply(:sign(:pantry, :carton))
  built.give_up_week()
  expect missed_titles(built) == before
  built.start_week()
  expect built.weekday() == :monday and week_of(built).stars() == 0
}

test "a swap is two changes, a fourth is refused, and putting something back returns one" {
  expect pleased_biscuit().changes_left() is none
  var built = monday_morning()
  expect built.changes_left() == 3
  built.apply(:hang(:hut, peg("B3")))
  expect built.changes_left() == 1
  built.apply(:lay(gap("A1", "A2"), :narrow))
  expect built.changes_left() == 0
  expect built.apply(:cover(:tower, false)) fails Refusal.out_of_changes

  // Cleaning is free, and so is another change to a place that already differs.
  expect built.apply_all([
    :scoop(:sand), :scrub(:wheel), :sweep(:seeds, peg("C3")),
    :lay(gap("A1", "A2"), :wide), :hang(:hut, peg("F2")), :take_down(:carton),
  ]) is none
  built.apply(:lift(gap("A1", "A2")))
  built.apply(:cover(:tower, false))
  built.lights_out()
  expect built.changes_left() == 3
}

test "moving the potty is two changes, but is free in a chamber that already differs" {
  var built = monday_morning()
  built.apply(:potty(:carton))
  expect built.changes_left() == 2
  scoop_and_play(edit built)

  steps: List<(Change, Int)> = [
    (:potty(none), 2),
    (:potty(:wheel), 1),
    (:hang(:wheel, peg("A2")), 1),
    (:lay(gap("A1", "A2"), :narrow), 0),
  ]
  for (change, left) in steps {
    built.apply(change)
    expect built.changes_left() == left
  }

  expect built.apply(:potty(:sand)) fails Refusal.out_of_changes
  expect built.plan.potty == :wheel
  built.apply(:potty(:carton))
  expect built.changes_left() == 1
}

test "taking down her pantry as a fourth change doesn't empty it, or upset her" {
  var built = monday_morning()
  drag = peg("F1").gaps_to(peg("F4")) + [gap("E4", "F4")]
  expect built.apply_all(drag.map(each => Change.lay(each, :narrow))) == Refusal.out_of_changes
  expect drag.map(each => built.plan.tubes.has(each)) == [true, true, true, false]
  before = copy built
  expect built.apply(:take_down(:hut)) fails Refusal.out_of_changes
  expect built == before
}

test "the signs can't be moved until the week is over" {
  var built = monday_morning()
  expect built.apply(:sign(:pantry, :carton)) fails Refusal.signs_stay
  built.give_up_week()
  expect built.apply(:sign(:pantry, :carton)) succeeds
}

// The plain way to count: describe each place in both plans, and compare the words.
fn places(built: Plan) -> List<Text> {
  tubes = grid.gaps.map(each => "{built.tubes.get(each)?.name else "none"}")
  tubes + Chamber.all.map(chamber => {
    "{built.chambers.get(chamber)?.name() else "kit"} {built.covered.has(chamber)} {built.potty == chamber}"
  })
}

fn places_changed(before: Plan, after: Plan) -> Int {
  (was, now) = (places(before), places(after))
  var count = 0
  for i in 0..was.size {
    if was[i] != now[i] { count += 1 }
  }

  count
}

test "a week refuses just the changes that would make a fourth, or move a sign" (
  days: List<List<Change>>,
) {
  var built = monday_morning()
  for changes in days[..min(days.size, 7)] {
    tried = copy built.plan
    for change in changes {
      var free = copy built
      free.give_up_week()
      free.apply(change) catch _ { continue }
      is_fair = places_changed(tried, free.plan) <= 3 and free.signs == built.signs
      expect (built.apply_all([change]) is none) == is_fair
      expect built.changes_left() == 3 - places_changed(tried, built.plan)
      if is_fair { expect (built.plan, built.seeds) == (free.plan, free.seeds) }
    }

    built.lights_out()
    expect json.try_decode<Home>(json.encode(built)) == built
  }
}

test "a save that was edited to have four changes can't be played until the week is given up" {
  var built = pleased_biscuit()
  built.apply_all(peg("A1").gaps_to(peg("A4")).map(each => Change.lay(each, :narrow)))
  built.apply(:cover(:tower, false))
  var edited = json.decode<Home>(json.encode(built).replace(`"nights":`, `"week":{},"nights":`))
  expect edited.lights_out() fails Refusal.out_of_changes
  edited.give_up_week()
  expect edited.lights_out() succeeds
}
