# The Hamster's Floor Plan

This is a puzzle game for the browser. You connect tubes and chambers for a hamster, and put up signs
for her bedroom, her pantry and her toilet. But she can't read. Each night she rates the rooms by
darkness, draft, traffic and distance, and moves her bedding and seeds to suit herself. Each morning
you read her reasons, clean and remodel, until you have a home that you both agree on.

There are six hamsters, each with her own kit and quirks. The page works by mouse, touch or keyboard,
and keeps your homes in the browser. It's written in Stet, whose pages are experimental, and has only
been tried in Chromium.

## Run it

    stet run --watch     # serves it at http://127.0.0.1:8080 (needs Node 22.15 or later)
    stet test            # runs the tests, some of which need Chromium
    stet test --scripts  # also tries pinches, a pen and high contrast, which need Python 3
    stet prove           # proves the claims
    stet release         # writes the site to site/dist

## Play a first game

A new game opens on Biscuit's home. Its pegs are named as on a map, from A1 at the top left. Your
bedroom sign is on the glass tower, but she likes to sleep in the dark. Here's how to please her.

1. Click the wooden hut at E1, then "Hang elsewhere", and then the glass tower at B1. The two trade
   places, which takes the tower away from the window.
2. Click the tower, which is now at E1, and then "Add a blanket".
3. Click the cardboard box in the tray above the board, and then the peg at B3.
4. Click "Wide", and then the two narrow tubes, D1–D2 and D1–E1, so that her full cheeks will fit.
5. Click "Lights out". Watch her night, or click "Skip to morning".

The page says "You and Biscuit agree, after 1 night." Now you can meet Pip, or try a week of weather.
"How to play", on the page, explains the ratings and lists the keys.

## The three rules that always hold

These come from [the brief](SPEC.md), and are proved for every floor plan and every hamster.

1. **Every seed is in the dish, a cheek or a pile, or has been eaten** (`stock.stet`). That holds at
   every beat of a night, and for tufts of bedding too. A night adds only what fills the dish and
   the hay rack. No cleaning or remodeling makes, loses or eats a seed or a tuft, whether it's one
   change or a run of them, and even if one is refused (`home.stet`).
2. **She uses only tubes that she fits through with her current load** (`trail.stet`). From one beat
   to the next she stays put, or goes through one tube that's wide, or narrow with a load within her
   limit. Seeds and bedding both count, and a tube that she fits never stops her. Things move only
   where she stands, so nothing gets through a tube except in her cheeks.
3. **She never chooses one room for both bed and toilet when another is reachable** (`choice.stet`).
   Her pantry isn't in her toilet then either. At night she sleeps only in the bed that she chose,
   and relieves herself only in the toilet that she chose, and the morning's scents and new
   droppings are in those rooms (`night.stet`, `trail.stet`). If her bed is cleared out by day, she
   doesn't nap in her toilet while another room is reachable (`home.stet`).

## The other rules

A rule that's marked ✓ is proved too. [How it's checked](#how-its-checked) says where, and covers
the rest.

### By day

- The cage is a room too, and is bolted in place. It has the dish and the hay rack. A room is
  reachable if tubes join it to the cage.
- You lay wide or narrow tubes by dragging between pegs. To hang a chamber, drag it from the tray, or
  click it and then a peg. A drag from the tray that ends anywhere but over a peg changes nothing.
- ✓ A change is refused only for a part that isn't spare, a chamber that isn't on the board, a peg
  that's taken, the bolted cage, a sign that can't move, or a week's fourth change. It then alters
  nothing. A run of changes, such as a drag, stops at the first that's refused, and keeps those
  before it.
- ✓ A change leaves the rest of the plan alone, except that two chambers may trade places, and one
  that's taken down loses its blanket and potty. No two chambers share a peg, and a home that's
  within its kit stays so.
- ✓ A pile stays where it is, or moves with its chamber. If it's swept up, scrubbed out or left with
  no floor, it goes back in the dish or the rack.
- With no bed, she naps in the cage. If that's her toilet, she takes the first other room in reach.
- Undo reaches back only to that morning, or to a week's start or end, or to the last change of
  hamster or save by another tab.
- ✓ The page starts a home over only after a yes to the question that it has just asked.

### Her night

At dusk the dish is filled to 12 seeds, unless a week says not, and the hay rack is always filled.

1. She wakes, sniffs every reachable room, and picks her bedroom, then her toilet, then her pantry.
   With two rooms, she hoards in her bedroom. Nothing is random, and a tie goes to the chamber that's
   listed first in `parts.stet`.
2. She moves her old nest to her new bed. If it has fewer than six tufts, she makes one trip to the
   hay rack. A nest may have more than six.
3. She moves her old hoard to her new pantry. Then she eats three seeds at the dish, and makes up to
   four trips from it.
4. She runs in the wheel if she can reach it, has a snack of up to four seeds from her hoard, uses
   her toilet and goes to bed.

She carries up to six things at a time, and with empty cheeks she fits any tube. If she sticks in a
narrow one, she goes round by wide ones, or else drops what won't fit. If that's her whole load, the
trip ends there, and whatever she does next starts from there.

She moves all of an old nest or hoard that she can reach, making trips until the old place is empty,
or until a trip leaves it no smaller. What she drops in the old place itself is still there to fetch.
Whatever a narrow tube made her leave is an abandoned pile, and is blamed on the tubes.

- ✓ Unless the potty decides it, each choice goes by the ratings: no free room in reach scores more
  than the one she takes.
- ✓ If wide tubes join her old nest or hoard to her new one, she moves all of it that night, however
  large it is. At dawn the old place is empty, and the new one has it all but for her snack. Her
  cheeks are empty at dawn too.
- ✓ A night is played by that home's hamster, in its plan, with everything where it lay at dusk. She
  wakes where she lay, or is lifted into the cage if she's cut off from it. The night plays to its
  end, with her asleep. The morning is what it left, and a replay is the same night.

### Agreeing

There are seven wishes. Three are your signs. Her four are every chamber to explore, no abandoned
piles, no old droppings, and her nest and hoard left alone.

- ✓ You agree exactly when last night met all seven, going by where the signs are now, and the potty
  and every chamber, tube and blanket are as they were that night. So you can move a sign to suit
  her, but a changed plan needs another night, unless it's put back.

### The potty

- Each hamster has one, which is spare at first. A button on a room's card puts it in that room,
  moving it from any other, or takes it out. Any room on the board will do, even the cage. Undo
  covers it, and it's saved with the home.
- ✓ It's always spare or in a chamber on the board. It travels with its chamber, and stays through a
  scrub, until you move it, take it out or take that chamber down.
- ✓ If she can reach it, its room is her toilet, whatever that room scores.
- That settles her toilet first, and she picks her bedroom and her pantry from the other rooms. So a
  potty in her favorite bedroom sends her to the next best. At night she chooses a bed beside it only
  if the cage is all that she can reach. If you put it beside her by day, she sleeps on in that room.
- It changes no score, though distances from her bed go by the bed that she takes. If it's spare or
  out of reach, it has no effect on a night.
- It's drawn in its room, by day and by night, with that room's droppings in it. Potty or not,
  droppings never touch the dish, and nothing covers her face while she sleeps.
- The ratings say whenever it decided her toilet. Her wishes name it only when the toilet sign is
  missed, or a missed sign is on its room. Last night's ratings, reasons and replay keep it where it
  was that night.

### A week of weather

| Night | Weather | Dish |
|-|-|-|
| Monday | Full moon: darkness −5 in rows 1–2 | filled |
| Tuesday | Door ajar: draft +5 in columns D–F | not filled |
| Wednesday | Calm | not filled |
| Thursday | Visitors: traffic +5 in rows 3–4 | filled |
| Friday | Window open: draft +5 in columns A–C | filled |
| Saturday | Hall light: darkness −5 in columns D–F | filled |
| Sunday | Storm: draft +5 in rows 1–2 | not filled |

- ✓ You can start a week exactly when you agree and none is running. Its nights go from Monday to
  Sunday, with the dish filled as the table says. An unfilled dish keeps what's in it. Starting a
  week or giving it up changes nothing else in the home.
- Weather is added before a measure is kept within 0 to 10. By day, Measure, the room cards and the
  ratings' "Tonight" view go by tonight's weather. Last night's ratings, reasons and replay keep last
  night's, even once the week is over.
- ✓ "Tonight" and the night itself go by the same hamster, plan, potty, scents, droppings and weekday.
- She needs seven seeds a night, so her snack is whatever supper left her short of seven. If her
  hoard runs out, she goes on to the nearest pile that she can reach, until she's fed or none is
  left. Nearest is by tubes from where she stands, and a tie goes to the upper row and then the left.
  She doesn't visit an empty pantry first. An eighth wish, "Enough to eat", says how many she went
  short. Agreement still goes by the seven.
- ✓ If she has eaten fewer than seven by dawn, then the dish, her cheeks and every reachable pile are
  empty.
- ✓ The plan may differ from last night's in three places at most. Each gap whose tube differs is
  one, and so is each chamber whose peg, blanket or potty differs, or several of them. So moving the
  potty between rooms is two. The limit refuses a fourth, and never a change that keeps within three,
  so cleaning is free. The signs can't be moved.
- ✓ A night earns a star if it met all eight wishes, and not otherwise. Nothing by day changes a
  star, short of giving up, starting over or starting another week.
- The notebook's Week tab has the calendar, which stays after Sunday until the next night or week.
  Each hamster's best finished week is a record, even with no stars.
- While a week runs, there's no "Home, sweet home". From Tuesday, by day, a line in its place says
  whether last night earned a star.
- You can give a week up by day, after a question, for no record. Starting over gives it up too. A
  week is saved with its home, so it survives a reload and a visit to another hamster.

### Touch, and Lights out

- One finger drags if it starts on a chamber in the tray, or on something that the tool in hand can
  drag from: any chamber but the cage with Move, or a peg or a gap with Wide, Narrow or Remove. From
  anywhere else, such as the wall at either side, it scrolls. At night it always scrolls.
- Two fingers scroll and zoom from anywhere, and never remodel. If a second finger is down during a
  drag, even a resting thumb, and either one then moves, the drag is called off. A brush is ignored
  once the drag has reached another peg.
- A night starts only on a fresh press of Lights out or N. A press is fresh if it begins at least
  three quarters of a second after the last night or replay left the screen, and isn't a held key's
  repeat. Until then the button is dimmed, and an early press doesn't make the wait longer.

### Saved games

- A night is saved as soon as the lights go out, so skipping it or reloading changes nothing. If you
  visit another hamster partway through, you come back to her morning.
- If a tab has missed another's save, it drops its next change, catches up and says so.
- **An old save** from before there were weeks or potties opens with its records, and with each potty
  spare. A last night is saved as its evening, and worked out again by today's rules. So if an older
  version played it, its replay and wishes may not match the piles until she has had another.
- **A damaged home** costs only that home. That hamster starts afresh, and the page says whose home
  couldn't be read, until the game is next saved. The other homes and every readable record stay. A
  home is damaged if a value is of the wrong kind, its seeds or tufts don't add up, two of its
  chambers share a peg, its potty is in a chamber that isn't on the board, it's under the wrong
  hamster's name, or its last night has more than 2^63 − 1 seeds and tufts ever served. If a save
  isn't a JSON object at all, the page says so and a new game starts. Either way, the next save keeps
  the damaged text aside under `floor-plan.unread`, or if that's taken, `floor-plan.unread.2` and so
  on.
- **A save that's edited by hand** is trusted, apart from that damage, and a misspelled field may be
  taken as missing without a warning. Only such a save gets Lights out refused, with a message and no
  change. That happens once a home has had 2^56 nights (72,057,594,037,927,936), or its seeds and
  tufts ever served add up to more than 2^63 − 19, and starting over still works. It also happens
  with four changes in a week, and then any change or cleaning that leaves more than three is refused
  too, but giving the week up still works.

### Accepted limits

- A night grows with what she moves. One that moves 1,000 seeds starts in under a second, and can be
  skipped. A save that's edited to hold millions may stall the page, and if they're in a last night,
  that's at every reload.
- A tab that's still running an older version may drop what's newer when it saves, such as a potty,
  a week or the best weeks.
- With the storage full, a damaged home's text may not be kept aside.
- Labels may overlap where four share a corner.
- A chamber that's dragged off the board lands on the last peg that it crossed, and a double click
  with Remove counts as two clicks. Undo covers both.
- Hunger doesn't cost agreement, even once the week is given up. After a night of a week, the wishes
  don't say that remodeling cost it.

## How it's checked

### What's proved

The brief's three rules are proved, and so is each rule that's marked ✓. The claims about a day, a
week and Lights out are in `home.stet`, those about her night in `night.stet` and `choice.stet`, and
agreement's in `wishes.stet`. Three more things are proved.

- Lights out doesn't crash, and is refused only at the limits on nights, seeds and changes under
  "Saved games". Nor does working out any last night that a save can give (`home.stet`).
- The page plays a night only at Lights out (`app.stet`). Which presses set that off is only tested.
- The page makes a new home only on starting over, or when it has no readable one (`app.stet`). A
  home that it takes from a save is the visited hamster's (`saved.stet`).

The proofs say that a night ends, but not how soon, and rule out no other crash or hang. They take
each hamster's limit, weights and kit, and each night's weather, as given. Those about moving house
and hunger assume that her cheeks are empty at dusk, as they are in any save that wasn't edited.

### What's only tested

Every rule with no ✓ is only tested. So are these, which the proved rules lean on or leave out.

- **Her ratings.** Each hamster's limit, and the measures and scores, match sums worked out by hand.
  Each weather changes just its own measure in its own half of the board. She breaks ties as she
  should, and her pantry gets its own room when one is free.
- **Her night.** Her routes are the shortest, she goes round when she can, and she drops no more than
  she must. She carries her things to the right rooms, and in a week she eats no more than seven.
  With wide tubes, the morning's piles match plain sums, for heaps of up to 40.
- **Cleaning and remodeling.** What each change does to the plan, the signs and her scent matches a
  plain model, and the chores clear all but her nest and her hoard. It isn't proved that scrubbing
  her nest upsets her, or that droppings stay until they're cleaned up, though agreement and stars
  depend on both. Nor is the count of spare tubes and blankets.
- **Wishes.** The reasons that she gives are true, and so are the causes given for abandoned piles.
  Which wishes a night missed, the count of stars and the records are only tested too. Each hamster's
  first home is within its kit, and each of the six can be agreed on.
- **Saving and Undo.** Junk anywhere in one saved home or record leaves the others as they were.
  Cancel, Escape and Back don't count as a yes to starting over, and no other kind of save erases a
  home.
- **All that the page draws and says.** Page tests play the first game above, and read back the
  picture and every panel. They cover dragging, the keys, a second tab, a full storage and a phone's
  screen. In four crowded homes they measure that labels and seed counts keep clear of each other,
  and in every kind of room, where her droppings are and that her face shows.
- **Touch, a pen and forced colors** are emulated, and haven't been tried on a real device. With
  forced colors, light or dark, every chosen button and tab has a contrast of at least 4.5 to 1, and
  the tool in hand stands out.

## The code

The program is in `site/src/`, with each `.tests` file beside what it tests, or named for its subject.

- `rules/` has the rules, with no vars or views, and `night.stet` is a good place to start.
  `home_spec.stet` and `night_spec.stet` spell out what the claims mean, and mustn't be merged with
  the code that they check.
- `game.stet` has the player's actions, `saved.stet` what's kept in the browser, and `playback.stet`
  the night on show. `workshop.stet` has the tools, `drag.stet` follows a pointer from press to
  release, and `light_switch.stet` decides whether a press is fresh.
- `picture/` draws the board in SVG, and its `places.stet` says where things lie in a room. `panels/`
  has what's beside and below the board.
- `steps.tests` and `rules/helpers.tests` have what the tests share, and `samples/` has old saves.
- At the top, `test/` has scripts that drive Chromium, for what a page test can't do, and
  `proofs/found/` keeps the proofs that took a long search.

The page uses Stet's look, icons, dialogs, toasts, tabs, tooltips, shortcuts, data table and undo. It
leaves out extra/zoomable, because a drag on the board lays tubes and the browser does the zooming,
and extra/sortable, because chambers go on pegs and have no order.
