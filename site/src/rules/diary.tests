import ./choice { Outlook }
import ./helpers { gap, last_night }
import ./home { Home }
import ./night { Evening }
import ./sketch
import ./stock { Stock }

fn next_night(edit current: Home) -> List<Entry> {
  current.lights_out()
  entries(last_night(current))
}

test "a night is told from nine until six" {
  var current = Home.built(:pip, sketch.read("C=+-H"))
  told = next_night(edit current)
  expect told.map(entry => entry.text) == [
    "Wakes up in the cage.",
    "Has a good sniff round the cage.",
    "Has a good sniff round the wooden hut.",
    "Stuffs her cheeks with 6 tufts of bedding from the hay rack.",
    "Gets stuck at the narrow tube B1–C1.",
    "Leaves 2 tufts of bedding in the tubes at B1, to squeeze through.",
    "Lines the wooden hut with 4 tufts of bedding.",
    "Eats 3 seeds in the cage.",
    "Stuffs her cheeks with 6 seeds from the dish.",
    "Gets stuck at the narrow tube B1–C1.",
    "Leaves 2 seeds in the tubes at B1, to squeeze through.",
    "Hoards 4 seeds in the wooden hut.",
    "Stuffs her cheeks with 3 seeds from the dish.",
    "Hoards 3 seeds in the wooden hut.",
    "Eats 4 seeds in the wooden hut.",
    "Uses the cage as her toilet.",
    "Curls up in the wooden hut.",
  ]
  expect told[0].time == "21:00" and told[told.size - 1].time == "06:00"
  expect told.count(entry => entry.is_trouble) == 4
}

test "it says when she goes round, and marks that as trouble" {
  var current = Home.built(:pip, sketch.read("C-H\n# #\n+=+"))
  expect next_night(edit current).filter(entry => entry.is_trouble)[..2].map(entry => entry.text)
    == ["Gets stuck at the narrow tube A1–B1.", "Backs out, and goes round by the wide tubes."]
}

test "it doesn't say that she squeezes through when she has dropped her whole load" {
  var current = Home.built(:duchess, sketch.read("C=+-H"))
  expect next_night(edit current).map(entry => entry.text)[4..7] == [
    "Gets stuck at the narrow tube B1–C1.",
    "Leaves 6 tufts of bedding in the tubes at B1, and gives up.",
    "Eats 3 seeds in the cage.",
  ]
}

test "it says when she fetches from her old nest and her old hoard" {
  var current = Home.built(:biscuit, sketch.read("T=C"))
  _ = next_night(edit current)
  current.apply(:hang(:hut, helpers.peg("C1")))
  current.apply(:lay(gap("B1", "C1"), :wide))
  expect next_night(edit current)
      .map(entry => entry.text)
      .filter(text => text.starts_with("Stuffs"))
    == [
      "Stuffs her cheeks with 6 tufts of bedding from her old nest.",
      "Stuffs her cheeks with 5 seeds from her old hoard.",
      "Stuffs her cheeks with 6 seeds from the dish.",
      "Stuffs her cheeks with 3 seeds from the dish.",
    ]
}

test "it says when she had to be lifted out of a bed that was cut off" {
  var current = Home.built(:pip, sketch.read("C=H"))
  _ = next_night(edit current)
  expect next_night(edit current)[0].text == "Wakes up in the wooden hut."
  current.apply(:lift(gap("A1", "B1")))
  expect next_night(edit current)[0].text == "Her bed is cut off, so you lift her into the cage."
}

test "it tells of an empty dish, the piles that she eats from, and going to bed hungry" {
  var seeds = Stock()
  seeds.top_up(3)
  seeds.move(2, :dish, :pile(helpers.peg("D1")))
  seeds.move(1, :dish, :pile(helpers.peg("B1")))
  outlook = Outlook { hamster: :biscuit, plan: sketch.read("S=C=+=H=B"), weekday: :wednesday }
  told = entries(Night(Evening { outlook, seeds, bedding: Stock() }))
  expect told[5..].map(entry => (entry.text, entry.is_trouble)) == [
    ("Finds the dish empty.", true),
    ("Eats 2 seeds in the wooden hut.", false),
    ("Still hungry, she eats 1 seed from a pile in the cage.", false),
    ("Uses the sand bath as her toilet.", false),
    ("Curls up hungry in the cardboard box, 4 seeds short.", true),
  ]
}
