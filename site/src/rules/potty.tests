import ./choice { Choice, Outlook, Traces }
import ./helpers { gap, last_night, piles, pleased_biscuit, scoop_and_play, sign_detail }
import ./home { Home }
import ./night { Evening, Night }
import ./parts { Chamber }
import ./survey
import ./tastes { Hamster, Role }
import ./weather { Weekday }
import ./wishes

fn scores(current: Home, role: Role, rooms: [Chamber]) -> List<Int> {
  last = last_night(current)
  seen = last.evening.outlook
  rooms.map(room => seen.score(role, seen.room(room), last.choice.bed))
}

fn missed(current: Home) -> List<Text> {
  wishes.missed(current, last_night(current)).map(wish => wish.calendar_title())
}

// Biscuit is pleased, and then has a night with the potty in this room.
fn trained_in(room: Chamber) -> Home {
  var built = pleased_biscuit()
  built.apply(:potty(room))
  scoop_and_play(edit built)
  built
}

test "the potty's room is her toilet, whatever it scores, until the potty is taken out" {
  var built = trained_in(:carton)
  expect last_night(built).choice == Choice { bed: :tower, pantry: :hut, toilet: :carton }
  expect built.traces.droppings.keys() == [:carton]
  expect scores(built, :toilet, [:carton, :sand]) == [9, 24]
  expect missed(built) == ["Toilet in the sand bath"]
  built.apply(:sign(:toilet, :carton))
  expect built.is_agreed()

  built.apply(:potty(none))
  expect last_night(built).choice.toilet == :carton
  scoop_and_play(edit built)
  expect last_night(built).choice.toilet == :sand
  expect scores(built, :toilet, [:sand, :carton]) == [21, 12]
}

test "a potty in her pantry makes her move her hoard" {
  built = trained_in(:hut)
  expect last_night(built).choice == Choice { bed: :tower, pantry: :carton, toilet: :hut }
  expect piles(built.seeds) == ["B3 10"]
}

test "a potty in her bedroom makes her move her nest" {
  built = trained_in(:tower)
  expect last_night(built).choice == Choice { bed: :hut, pantry: :carton, toilet: :tower }
  expect piles(built.bedding) == ["B1 6"] and built.traces.droppings.keys() == [:tower]
}

fn reason_with_potty(room: Chamber, role: Role) -> Text {
  built = trained_in(room)
  sign_detail(built, role)
}

test reason_with_potty {
  :carton, :toilet => "She chose the cardboard box, because it had the potty."
  :hut, :pantry    => "She chose the cardboard box. She had already made the wooden hut her toilet, because it had the potty."
  :tower, :bed     => "She chose the wooden hut. She had already made the glass tower her toilet, because it had the potty."
  :tower, :pantry  => "She chose the cardboard box. She had already made the wooden hut her bedroom."
  :sand, :toilet   => ""
}

test "her reason names the potty even if she couldn't get to the room with the toilet sign" {
  var built = pleased_biscuit()
  expect built.apply_all([:potty(:carton), :lift(gap("D4", "E4"))]) is none
  scoop_and_play(edit built)
  expect sign_detail(built, :toilet) == "She chose the cardboard box, because it had the potty."
}

test "she ignores a potty that she can't reach" {
  var built = pleased_biscuit()
  expect built.apply_all([:potty(:wheel), :lift(gap("A3", "B3"))]) is none
  scoop_and_play(edit built)
  expect last_night(built).choice.toilet == :sand and missed(built) == ["Every chamber to explore"]
}

test "the room that she passes over for the potty may become her pantry" {
  var built = Home(:pip)
  built.apply(:potty(:sand))
  built.lights_out()
  expect last_night(built).choice == Choice { bed: :teapot, pantry: :tower, toilet: :sand }
  expect scores(built, :toilet, [:sand, :tower]) == [11, 12]
  expect scores(built, :pantry, [:tower, :hut]) == [-15, -15]
}

test "a potty changes no score, and out of reach it changes no beat of the night" (
  seed: u32,
  hamster: Hamster,
  traces: Traces,
  weekday: Weekday?,
) {
  bare = Outlook { hamster, plan: helpers.tangle(seed), traces, weekday }
  stocked = Home(hamster)
  usual = Night(Evening { outlook: bare, seeds: stocked.seeds, bedding: stocked.bedding })
  for room, at in bare.plan.chambers {
    seen = Outlook { ..bare, plan: helpers.tangle_with_potty(seed, room) }
    for role in Role.all {
      expect seen.score(role, seen.room(room), usual.choice.bed)
        == bare.score(role, bare.room(room), usual.choice.bed)
    }

    if helpers.count_by_rounds(bare.plan, bare.plan.cage(), at, :narrow) is not none { continue }
    played = Night(Evening { ..usual.evening, outlook: seen })
    expect played.choice == usual.choice and played.trail.beats == usual.trail.beats
  }
}
