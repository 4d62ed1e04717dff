import random
import ./chores
import ./helpers { gap, last_night, peg, piles, sign_detail }
import ./home { Change }
import ./parts { Bore }
import ./sketch

fn after_a_night(drawing: Str) -> Home {
  var built = Home.built(:biscuit, sketch.read(drawing))
  built.lights_out()
  built
}

fn need_detail(current: Home, need: Need) -> Text { helpers.detail(current, :need(need)) }

test "she gives the two biggest reasons for her choice" {
  // The hut has darkness 6 and draft 2. The tower has darkness 0 and draft 2, and is on the way to
  // the sand bath. Each is one tube from the dish.
  built = after_a_night("S=T=C=H")
  expect sign_detail(built, :bed)
    == "She chose the wooden hut, scoring it 9 against −7. It is darker and is quieter."
  expect sign_detail(built, :pantry)
    == "She chose the glass tower. She had already made the wooden hut her bedroom."
  expect for_sign(built, :toilet).is_met(built, last_night(built))
}

test "she names the chambers that she couldn't get to" {
  built = after_a_night("T C=H=S")
  expect sign_detail(built, :bed)
    == "She chose the wooden hut. She couldn't get to the glass tower."
  expect need_detail(built, :explore)
    == "She couldn't get to the glass tower, the cardboard box and the wheel."
}

test "piles count whether she has just dropped them, or they weren't swept up" {
  var built = after_a_night("C=+-H")
  expect need_detail(built, :tidy)
    == "5 seeds and 4 tufts of bedding lay about. With full cheeks, she needs wide tubes all the way."
  built.apply(:lay(gap("B1", "C1"), :wide))
  built.apply(:sweep(:bedding, peg("B1")))
  built.lights_out()
  expect need_detail(built, :tidy) == "5 seeds lay about. Sweep up before lights out."
}

test "she minds old droppings, and a nest that was scrubbed" {
  var built = after_a_night("S=C=H")
  expect need_detail(built, :fresh) == "" and need_detail(built, :calm) == ""
  built.apply(:scrub(:hut))
  built.lights_out()
  expect need_detail(built, :fresh) == "Nobody had scooped the sand bath."
  expect not Wish.need(:calm).is_met(built, last_night(built))
}

test "placing the potty needs another night before we agree, unless it's put back" {
  var built = helpers.pleased_biscuit()
  built.apply(:potty(:sand))
  expect not built.is_agreed()
  helpers.scoop_and_play(edit built)
  rooms: List<Chamber?> = [:sand, :wheel, none, :sand]
  for room in rooms {
    built.apply(:potty(room))
    expect built.is_agreed() == (room == :sand)
  }
}

// Does every chore before the lights go out.
fn after_a_spotless_night(edit built: Home) -> Text {
  expect built.apply_all(chores.due(built).map(chore => chore.change)) is none
  built.lights_out()
  need_detail(built, :tidy)
}

test "a nest that was cut off isn't blamed on the sweeping" {
  var built = after_a_night("S=C=H=B")
  built.apply(:lift(gap("C1", "D1")))
  expect after_a_spotless_night(edit built)
    == "6 tufts of bedding lay about. She couldn't get to her old nest."
}

// Clover has 30 seeds in her bare cage, and is given three rooms to move to.
fn ready_to_move(bore: Bore) -> Home {
  var built = Home(:clover)
  for _ in 0..6 { built.lights_out() }
  expect built.seeds.at(:pile(peg("C3"))) == 30
  expect built.apply_all([
    :hang(:sand, peg("B3")), :hang(:hut, peg("D3")), :hang(:coconut, peg("E3")),
  ]) is none
  for each in peg("B3").gaps_to(peg("E3")) { built.apply(:lay(each, bore)) }
  built
}

test "through wide tubes she moves all 30 seeds, and leaves no pile" {
  var built = ready_to_move(:wide)
  expect after_a_spotless_night(edit built) == ""
  expect piles(built.seeds) == ["D3 35"] and piles(built.bedding) == ["E3 6"]
}

test "through narrow tubes she goes back for what she drops in her old room" {
  var built = ready_to_move(:narrow)
  expect after_a_spotless_night(edit built)
    == "3 seeds lay about. With full cheeks, she needs wide tubes all the way."
  expect piles(built.seeds) == ["C3 3", "D3 32"] and piles(built.bedding) == ["E3 6"]
}

test "she gives up on a nest and a hoard that she can't get out, and blames the tubes" {
  var built = Home(:duchess)
  for other in ["E2", "F3", "E4"] { built.apply(:lift(gap("E3", other))) }
  for _ in 0..6 { built.lights_out() }
  built.apply(:lay(gap("E2", "E3"), :narrow))
  expect after_a_spotless_night(edit built)
    == "39 seeds and 12 tufts of bedding lay about. With full cheeks, she needs wide tubes all the way."
  expect piles(built.seeds) == ["E3 39"] and piles(built.bedding) == ["E3 12"]

  told = diary.entries(last_night(built)).map(entry => entry.text)
  expect told.count(text => text == "Gets stuck at the narrow tube E2–E3.") == 5
  expect told.filter_map(text => text.strip_prefix("Stuffs her cheeks with ")) == [
    "6 tufts of bedding from her old nest.",
    "6 tufts of bedding from the hay rack.",
    "6 seeds from her old hoard.",
    "6 seeds from the dish.",
    "3 seeds from the dish.",
  ]
}

test "a hoard of more than four cheekfuls is moved whole" {
  // She hoards five seeds a night, and then swaps her bedroom and her pantry.
  var built = after_a_night("S=C=H=B")
  for _ in 0..4 { expect after_a_spotless_night(edit built) == "" }
  built.apply(:cover(:hut, true))
  built.apply(:hang(:hut, peg("D1")))
  expect after_a_spotless_night(edit built) == "" and own_pile(built, :pantry) == 30
}

test "a nest of more than six tufts is moved whole" {
  // The hut, with her four tufts in it, is hung over the six that she has dropped.
  var built = after_a_night("C=+-H")
  built.lights_out()
  built.apply(:hang(:hut, peg("B1")))
  built.apply(:hang(:carton, peg("C1")))
  built.apply(:cover(:carton, true))
  built.apply(:lay(gap("B1", "C1"), :wide))
  expect after_a_spotless_night(edit built) == "" and own_pile(built, :bed) == 10
}

// A random home, after up to eight nights with no cleaning, and then a little remodeling.
fn lived_in(seed: u32) -> Home {
  var dice = random.new(seed), built = Home.built(:clover, helpers.tangle(seed))
  for _ in 0..=dice.below(8) { built.lights_out() }
  for _ in 0..dice.below(8) {
    built.apply_all([
      :lift(grid.gaps[dice.below(grid.gaps.size)]),
      :hang(Chamber.all[dice.below(Chamber.all.size)], grid.pegs[dice.below(grid.pegs.size)]),
    ])
  }

  built
}

fn sweepings(built: Home) -> List<Change> {
  chores.due(built).map(chore => chore.change).filter(change => change is :sweep(_, _))
}

fn outside_own_piles(built: Home) -> Int {
  built.seeds.in_piles()
    - own_pile(built, :pantry)
    + built.bedding.in_piles()
    - own_pile(built, :bed)
}

// What's swept goes back in the dish, and she may drop it again, so her drops are left out.
fn not_dropped(built: Home) -> Int {
  beats = last_night(built).trail.beats
  outside_own_piles(built) - beats.sum(beat => if beat.act is :drop(_, count) { count } else { 0 })
}

fn own_pile(built: Home, role: Role) -> Int {
  at = built.peg_used_as(role) else panic("she has had a night")
  (if role == :bed { built.bedding } else { built.seeds }).at(:pile(at))
}

test "the advice about piles gives every cause, and only true ones" (seed: u32, is_swept: Bool) {
  set_time_limit(2m)
  check_advice(seed, is_swept)
}

test "unswept piles are named, even if she would have dropped more from a fuller dish" {
  check_advice(3539341681, false)
}

fn check_advice(seed: u32, is_swept: Bool) {
  var dusk = lived_in(seed)
  if is_swept { dusk.apply_all(sweepings(dusk)) }
  var dawn = copy dusk, if_swept = copy dusk
  dawn.lights_out()
  if_swept.apply_all(sweepings(dusk))
  if_swept.lights_out()

  advice = need_detail(dawn, :tidy).cut_text(" lay about. ").1 else ""
  expect advice.is_empty() == (outside_own_piles(dawn) == 0)
  expect advice.contains("Sweep up before") == (not_dropped(if_swept) < not_dropped(dawn))
  expect advice.contains("wide tubes") == last_night(dawn).trail.beats.any(beat => {
    beat.act is :drop(cargo, _) and sweepings(dawn).has(:sweep(cargo, beat.at))
  })

  for (role, name) in [(Role.bed, "nest"), (Role.pantry, "hoard")] {
    was_at = dusk.plan.chambers[dusk.traces.scents[role]]
    can_reach = helpers.count_by_rounds(dusk.plan, dusk.plan.cage(), was_at, :narrow) is not none
    to_move = if dawn.peg_used_as(role) == was_at { 0 } else { own_pile(dusk, role) }
    expect advice.contains("couldn't get to her old {name}") == (not can_reach and to_move > 0)
  }

  // There's one sentence for each of those causes, and no other.
  causes = ["Sweep up before", "wide tubes", "get to her old nest", "get to her old hoard"]
  expect advice.bytes.count(byte => byte == '.') == causes.count(cause => advice.contains(cause))
}
