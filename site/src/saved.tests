import random
import ./rules/diary
import ./rules/helpers
import ./rules/wishes

// Every hamster has had a night, and has records of her own.
fn full_game() -> Saved {
  var game = Saved { hamster: :pepper }
  for i, hamster in Hamster.all {
    var played = Home(hamster)
    played.lights_out()
    game.homes[hamster] = played
    game.records[hamster] = i + 1
    game.best_weeks[hamster] = i + 2
  }

  game
}

fn wednesday_morning() -> Home {
  var built = helpers.monday_morning()
  built.apply(:potty(:carton))
  for _ in 0..2 { built.lights_out() }
  built
}

const junk: List<Text> = [
  "null",
  "true",
  "-1",
  "7",
  "0.5",
  "1e999",
  "99999999999999999999",
  `"kettle"`,
  `"\ud800"`,
  `"cage"`,
  "[]",
  "[[]]",
  `{}`,
  `{"twice":1,"twice":2}`,
  "[".repeat(200) + "]".repeat(200),
]

// The same JSON, with junk in place of one value. That may be any of them, at any depth.
fn spoiled(value: json.Node, edit dice: random.Rng) -> Text {
  if dice.below(8) > 0 {
    if value.as_list()?.list() is some(items) and not items.is_empty() {
      var parts = items.map(item => item.json())
      at = dice.below(parts.size)
      parts[at] = spoiled(items[at], edit dice)
      return "[{parts.join(",")}]"
    }

    if value.as_object()?.list() is some(members) and not members.is_empty() {
      var parts = members.map(member => "{json.quote(member.name)}:{member.value.json()}")
      at = dice.below(parts.size)
      parts[at] = "{json.quote(members[at].name)}:{spoiled(members[at].value, edit dice)}"
      return "\{{parts.join(",")}}"
    }
  }

  junk[dice.below(junk.size)]
}

fn read_with_damage(game: Saved, part: Str, seed: u32) -> Saved {
  var dice = random.new(seed)
  (text, doc) = (json.encode(game), json.parse(part))
  expect text.contains(part)
  read_save(text.replace(part, spoiled(doc.root(), edit dice)))
    else panic("the whole save was lost")
}

// Judges and explains each wish, as the page does.
fn details(kept: Home) -> List<Text> {
  wishes.for_night(kept, helpers.last_night(kept)).map(wish => helpers.detail(kept, wish))
}

test "whatever is damaged in one home, the others and the records are read as they were saved" (
  victim: Hamster,
  seed: u32,
) {
  var game = full_game()
  if victim == :biscuit { game.homes[victim] = wednesday_morning() }
  found = read_with_damage(game, json.encode((victim, game.homes[victim])), seed)
  expect found.hamster == game.hamster and found.records == game.records
  expect found.best_weeks == game.best_weeks
  expect game.homes.all((hamster, kept) => hamster == victim or found.homes.get(hamster) == kept)

  // The junk may be a fair value, and if it stands for the whole entry, nothing says whose that
  // was.
  expect found.losses.size == if found.homes.has(victim) { 0 } else { 1 }
  expect found.losses.all(loss => loss == :home(victim) or loss == :other)
  expect read_save(json.encode(found)) == Saved { ..found, losses: Set() }

  // A home that's still read mustn't crash the page, which would shut the others away too.
  var kept = copy (found.homes.get(victim) else return)
  if kept.last_night is not none { _ = details(kept) }
  kept.lights_out()
}

test "whatever is damaged in one record, the others and the homes are read as they were saved" (
  victim: Hamster,
  seed: u32,
) {
  game = full_game()
  found = read_with_damage(game, json.encode((victim, game.records[victim])), seed)
  expect found.hamster == game.hamster and found.homes == game.homes
  expect game.records.all(
    (hamster, nights) => hamster == victim or found.records.get(hamster) == nights
  )
}

test "whatever is damaged in one best week, all the rest is read as it was saved" (
  victim: Hamster,
  seed: u32,
) {
  game = full_game()
  found = read_with_damage(game, json.encode((victim, game.best_weeks[victim])), seed)
  expect found.homes == game.homes and found.records == game.records
  expect game.best_weeks.all(
    (hamster, stars) => hamster == victim or found.best_weeks.get(hamster) == stars
  )
}

// Some of its seeds or tufts are at `place`, and there are no others.
fn stock_text(place: Str, count: Int) -> Text {
  held = if place == "piles" { json.encode([(helpers.peg("A3"), count)]) } else { "{count}" }
  "\{\"served\":{count},\"{place}\":{held}}"
}

test "wherever a last night's seeds and tufts are, it's damaged just if they're too many to count" {
  (game, most) = (full_game(), Int.max_value())
  evening = game.homes[:pip].last_night?.evening else panic("she has had a night")
  places: List<Text> = ["dish", "cheeks", "piles", "eaten"]
  for (seeds, tufts, can_count) in [
    (most - 1, 1, true), (1, most - 1, true), (most / 2, most / 2 + 1, true), (most, 1, false),
    (1, most, false), (most / 2 + 1, most / 2 + 1, false), (most, most, false),
  ] {
    for seeds_at in places {
      for tufts_at in places {
        edited = json.encode(evening)
          .replace(json.encode(evening.seeds), stock_text(seeds_at, seeds))
          .replace(json.encode(evening.bedding), stock_text(tufts_at, tufts))
        found = read_save(json.encode(game).replace(json.encode(evening), edited))
          else panic("the whole save was lost")
        expect found.losses == Set.of(if can_count { List<Loss>() } else { [Loss.home(:pip)] })
        expect game.homes.all((name, kept) => name == :pip or found.homes.get(name) == kept)

        kept = found.homes.get(:pip) else continue
        expect details(kept).size == 7 and not diary.entries(helpers.last_night(kept)).is_empty()
      }
    }
  }
}

// What's missing from a full game after one edit, and what the page is told.
fn lost_by(part: Str, damage: Str) -> Text {
  text = json.encode(full_game())
  expect text.contains(part)
  found = read_save(text.replace(part, damage)) else return "everything"
  homes = Hamster.all.count(hamster => not found.homes.has(hamster))
  records = Hamster.all.count(hamster => not found.records.has(hamster))
  told = found.losses.map(loss => if loss is :home(hamster) { hamster.name } else { "other" })
  "homes {homes}, records {records}: {told.join(" ")}"
}

test lost_by {
  `"records"`, `"later":1,"records"`                       => "homes 0, records 0: "
  `"carton"`, `"box"`                                      => "homes 2, records 0: duchess waffles"
  `["pip",{`, `["pop",{`                                   => "homes 1, records 0: pip"
  `["pip",{`, `["duchess",{`                               => "homes 1, records 0: pip"
  `["pip",{"hamster":"pip"`, `["pip",{"hamster":"duchess"` => "homes 1, records 0: pip"
  `["pip",{"hamster":"pip"`, `["pip",{"hamster":"pip","nights":3` => "homes 1, records 0: pip"
  `{"hamster":"pip","plan":{`, `{"hamster":"pip","plan":{"potty":"loft",` => "homes 1, records 0: pip"
  `"pip"`, `"pop"`                                         => "homes 1, records 1: other"
  `"pip"`, `"biscuit"`                                     => "homes 1, records 1: other"
  `["pip",2]`, `["pip",-2]`                                => "homes 0, records 1: other"
  `["pip",3]`, `["pip",8]`                                 => "homes 0, records 0: other"
  `{"hamster":"pepper","homes"`, `{"hamster":7,"homes"`    => "homes 0, records 0: other"
  `"homes":`, `"homes":7,"later":`                         => "homes 6, records 0: other"
  `"records":`, `"records":7,"later":`                     => "homes 0, records 6: other"
  `"records":`, `"records"`                                => "everything"
}

expect read_save(`{}`) == Saved {} and read_save("[]") is none and read_save("") is none
