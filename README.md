# The Hamster's Floor Plan

Connect tubes and chambers for a hamster that decides for herself which is the bedroom, the pantry
and the toilet. You put up the signs, but she can't read.

- **By day,** hang chambers on the pegboard, and drag wide or narrow tubes between the pegs. To hang
  one, drag it from the tray by mouse or finger, or tap it and then a peg. A drag from the tray
  that ends anywhere but over a peg changes nothing.
- **At night,** watch her rate each room by darkness, draft, traffic and distance, and then move her
  bedding and seeds. With stuffed cheeks she sticks in narrow tubes, and goes round or drops a pile.
- **In the morning,** read her reasons, clean carefully and remodel, until your three signs and her
  four wishes are all met.
- **Once you agree,** put the home through a week of weather, and earn a star for each night that it
  holds.

There are six hamsters, each with her own kit and quirks. It works by mouse, touch or keyboard, and
keeps your homes in the browser. "How to play", on the page, has the rest.

It's written in Stet, whose pages are experimental, and has only been tried in Chromium.

    stet run --watch    # serves it at http://127.0.0.1:8080 (needs Node 22.15 or later)
    stet test           # some of the page tests need Chromium
    stet test --scripts # also pinches and high contrast, which need Python 3
    stet prove
    stet release        # writes the site to site/dist

## Touch

- **One finger drags if it starts on something that the tool in hand can drag from:** any chamber but
  the cage with Move, or a peg or a gap with Wide, Narrow or Remove. It drags from the tray too.
  From anywhere else, such as the wall at either side, it scrolls. At night it always scrolls.
- **Two fingers scroll and zoom from anywhere, and never remodel.** If a second finger lands during
  a drag, and either one then moves, the drag is called off. A brush is ignored once the drag has
  reached another peg.

## Lights out

**A night starts only on a fresh press of Lights out or N.** A press is fresh if it begins at least
three quarters of a second after the last night or replay left the screen, and isn't a held key's
repeat. Until then the button is dimmed, and an early press doesn't make the wait longer.

## Her night

1. She wakes, and sniffs every room that she can reach. A room is reachable if tubes join it to the
   cage, where her dish is.
2. She moves her old nest to her new bed. Then she makes one trip to the hay rack, if the nest has
   fewer than six tufts. It may have more.
3. She moves her old hoard to her new pantry. Then she eats three seeds at the dish, and makes up to
   four trips from it.
4. She runs in the wheel if she can reach it, eats up to four seeds from her hoard, uses her toilet
   and goes to bed. In a week she eats more, as the next section says.

She carries up to six things at a time. If she sticks in a narrow tube, she goes round by wide ones,
or else drops what won't fit. If that's her whole load, the trip ends there, and whatever she does
next starts from there.

She moves all of an old nest or hoard that she can reach, making trips until the old place is empty,
or until a trip leaves it no smaller. What she drops in the old place itself is still there to fetch.
Whatever a narrow tube made her leave is an abandoned pile, and is blamed on the tubes. A night
grows with what she moves. One that moves 1,000 seeds starts in under a second, and can be skipped,
but a save that was edited to hold millions would stall the page.

## The potty

Each hamster has one, which is spare at first.

- **A button on a room's card** puts it in that room, moving it from any other, or takes it out. Any
  room on the board will do, the cage included. It travels with its chamber, stays through a scrub,
  and is spare again if that chamber is taken down. Undo covers it, and it's saved with the home.
- **If she can reach it, its room is her toilet,** whatever that room scores. She then takes her
  bedroom and her pantry from the other rooms, by the ratings. So a potty in her favorite bedroom
  sends her to the next best, and she sleeps beside it only if the cage is all that she can reach.
- **It changes no score,** though distances from her bed go by the bed that she takes. If it's spare
  or out of reach, the night is as it would be with no potty.
- **It's part of the plan.** Placing, moving or removing it needs another night before you agree,
  unless it's put back.
- **It's drawn in its room,** by day and by night, with that room's droppings in it. Potty or not,
  droppings never touch the dish, and nothing covers her face while she sleeps.
- **When it decided her toilet,** the ratings say so, and so do her wishes if the toilet sign was
  missed. Last night's ratings, reasons and replay keep it where it was that night.

## A week of weather

While you agree, and no week is running, you can start one. The notebook's Week tab has its calendar.

| Night | Weather | Dish |
|-|-|-|
| Monday | Full moon: darkness −5 in rows 1–2 | filled |
| Tuesday | Door ajar: draft +5 in columns D–F | not filled |
| Wednesday | Calm | not filled |
| Thursday | Visitors: traffic +5 in rows 3–4 | filled |
| Friday | Window open: draft +5 in columns A–C | filled |
| Saturday | Hall light: darkness −5 in columns D–F | filled |
| Sunday | Storm: draft +5 in rows 1–2 | not filled |

- **Weather** is added before a measure is kept within 0 to 10. An unfilled dish keeps what's in it,
  and the hay rack is always filled.
- **She needs seven seeds a night.** Her snack is whatever supper left her short of seven. If her
  hoard runs out, she goes on to the nearest pile that she can reach, until she's fed or none is
  left. Nearest is by tubes from where she stands, and a tie goes to the upper row and then the left.
  She doesn't visit an empty pantry first. An eighth wish, "Enough to eat", says how many she went
  short.
- **The plan may differ from last night's in three places at most.** Each gap whose tube differs is
  one, and so is each chamber whose peg, blanket or potty differs, or several of them. So moving the
  potty between rooms is two. A fourth is refused, and a drag keeps the tubes that it laid before
  that. Cleaning is free, and the signs can't be moved.
- **By day, Measure, the room cards and the ratings' "Tonight" view go by tonight's weather.** Last
  night's ratings, reasons and replay keep last night's, even once the week is over.
- **A night that meets all eight wishes earns a star.** Agreement still goes by the seven. The week
  ends after Sunday night, and its calendar stays until the next night or week. Moving a sign that
  morning changes no star. Each hamster's best finished week is a record, even with no stars.
- **While a week runs, there's no "Home, sweet home".** From Tuesday, by day, a line in its place
  says whether last night earned a star.
- **A week can be given up by day,** after a question, for no record. The home stays as it is.
  Starting over gives it up too. Undo never crosses a week's start or end. A week is saved with its
  home, so it survives a reload and a visit to another hamster.

## Saved games

- **Damage to one saved home costs only that home.** That hamster starts afresh, and the page says
  whose home couldn't be read, until the game is next saved. The other homes and every readable
  record stay. A home is damaged if a value is of the wrong kind, its seeds or tufts don't add up,
  two of its chambers share a peg, its potty is in a chamber that isn't on the board, it's under the
  wrong hamster's name, or its last night has more than 2^63 − 1 seeds and tufts ever served.
- A save from before there were weeks or potties opens as it did, with its records, and with each
  potty spare.
- If a save isn't a JSON object at all, the page says so and a new game starts.
- Either way, the next save keeps the damaged text aside if there's room, under `floor-plan.unread`,
  or if that's taken, `floor-plan.unread.2` and so on.
- A last night is saved as its evening, and worked out again by today's rules. So if an older version
  of the page played it, its replay and wishes may not match the piles until she has had another.
- **A home can have at most 72,057,594,037,927,936 nights** (2^56). After that, Lights out is
  refused with a message, and changes nothing. The same goes once the seeds and tufts ever served
  add up to more than 2^63 − 19. Only a save that's edited by hand gets near either, and starting
  over still works.
- If a save is edited to have four changes in a week, Lights out is refused, and so is any change
  or cleaning that leaves more than three. Giving the week up still works.

## Accepted limits

- A tab that's still running an older version may drop what's newer when it saves, such as a potty,
  a week or the best weeks.
- Labels may overlap where four share a corner.
- With the storage full, a damaged home's text may not be kept aside.
- A misspelled field in an edited save may be taken as missing, without a warning.
- A chamber that's dragged off the board lands on the last peg that it crossed, and a double click
  with Remove counts as two clicks. Undo covers both.
- Her wishes name the potty only when the toilet sign is missed, or another sign is on the potty's
  room. The ratings name it whenever it decided.
- Hunger doesn't cost agreement, even once the week is given up. After a night of a week, the wishes
  don't say that remodeling cost it.

## The rules, and what's proved

These are proved for every floor plan and every hamster.

1. **Every seed is in the dish, a cheek or a pile, or has been eaten** (`stock.stet`). That holds at
   every beat of a night, and for tufts of bedding too. A night adds only what fills the dish and
   the hay rack. No cleaning or remodeling makes, loses or eats a seed or a tuft, whether it's one
   change or a run of them, and even if one is refused (`home.stet`).
2. **She uses only tubes that she fits through with her current load** (`trail.stet`). From one beat
   to the next she stays put, or goes through one tube that's wide, or narrow with a load within her
   limit. Seeds and bedding both count, and a tube that she fits never stops her. Things move only
   where she stands, so nothing gets through a tube except in her cheeks.
3. **She never chooses one room for both bed and toilet when another is reachable** (`choice.stet`).
   That covers any route of tubes from the cage to another chamber, and her pantry isn't in her
   toilet then either. At night she sleeps only in the bed that she chose, and relieves herself only
   in the toilet that she chose. The morning's scents and new droppings are in those rooms
   (`night.stet`, `trail.stet`). If her bed is cleared out by day, she doesn't nap in her toilet
   while another room is reachable (`home.stet`).

So are these:

- **A night is the home's own.** It's played by that home's hamster, in its plan, with everything
  where it lay at dusk. She wakes where she lay, or in the cage if she's cut off from it. The
  morning is what the night left, and a replay is the same night (`home.stet`).
- **If tubes join the potty's room to the cage, that's her toilet** (`choice.stet`). Every other
  choice goes by the ratings: no free room in reach scores more than the one she takes. The scores
  themselves are only tested. So are ties, and that her pantry gets its own room when one is free.
- **If wide tubes join her old nest or hoard to her new one, she moves all of it that night,**
  however large it is. At dawn the old place is empty, and the new one has it all, but for the four
  seeds of her snack, or up to seven in a week. Her cheeks are empty at dawn too
  (`night_spec.stet`).
- **In a week, she never goes short while there's a seed that she can reach.** If she has eaten
  fewer than seven by dawn, then the dish, her cheeks and every pile that tubes join to the cage are
  empty (`night_spec.stet`).
- **No night of a week is played more than three changes from the night before.** They're counted
  as above, and the limit never refuses a change that keeps within three. The signs don't move in a
  week (`home_spec.stet`).
- **"Tonight" and the night itself go by the same facts:** the hamster, plan, potty, scents,
  droppings and weekday (`home.stet`). That the page shows her sums correctly is only tested.
- **You can start a week exactly when you agree and none is running.** Its nights go from Monday to
  Sunday, with the dish left unfilled on Tuesday, Wednesday and Sunday. A night earns a star if it
  met all eight wishes, and not otherwise. Nothing by day changes a star, short of giving up,
  starting over or starting another week. Starting a week or giving it up changes nothing else in
  the home (`home.stet`).
- **Every night plays to its end,** with her asleep (`night.stet`). Lights out doesn't crash, and is
  refused only at the limits on nights, seeds and changes under "Saved games". Nor does working out
  any last night that a save can give (`home.stet`).
- **By day, a pile stays where it is,** or moves with its chamber, or goes back in the dish or the
  rack because it was swept up, scrubbed out or left with no floor (`home_spec.stet`).
- **A change that's refused alters nothing** (`home_spec.stet`). It's refused only for a part that
  isn't spare, a chamber that isn't on the board, a peg that's taken, the bolted cage, a sign that
  can't move, or a week's fourth change. A run of changes stops at the first that's refused, and
  keeps those before it. The count of spare tubes and blankets is only tested.
- **A change leaves the rest of the plan alone.** No other tube, chamber or blanket moves, except
  that two chambers may trade places, and one that's taken down loses its blanket and potty. The
  potty is always spare or in a chamber on the board, and stays there until you move it or take it
  out. No two chambers share a peg, and a home that's within its kit stays so (`home_spec.stet`).
- **You agree exactly when** last night met all seven wishes, going by where the signs are now, and
  the potty and every chamber, tube and blanket are as they were that night (`wishes.stet`).
- **The page starts a home over only after a yes** to the question that it has just asked
  (`app.stet`). That Cancel, Escape and Back don't count as a yes is only tested, and so is that no
  other kind of save erases a home.

### Where the proofs stop

- They cover the rules in `site/src/rules/`, and little of the page. Besides asking before it starts
  over, the page plays a night only at Lights out, and makes a new home only on starting over or
  when it has no readable one (`app.stet`). A home that it takes from a save is the visited
  hamster's (`game.stet`). Saving, Undo and all that's shown are only tested.
- What cleaning and remodeling do to her scents, her droppings and her mood is only tested, and so
  is what they do to the signs outside a week. So it isn't proved that scrubbing her nest upsets
  her, or that droppings stay until they're cleaned up. Agreement and stars depend on both.
- The proofs about moving house and hunger assume that her cheeks are empty at dusk. They always
  are, unless a save was edited by hand.
- They rule out a crash only in Lights out and in working out a night, new or saved. They say that a
  night ends, but not how soon, and rule out no other hang.
- They take the tables as given: each hamster's limit, her weights and her kit, and each night's
  weather.
- A save is checked as it's read, for the damage that "Saved games" lists. The rest is trusted.

## What's only tested

- Her routes are the shortest, she goes round when she can, and she drops no more than she must.
- She breaks ties as she should, carries her things to the right rooms, and keeps to the order of her
  night. With wide tubes, the morning's piles match plain sums, for heaps of up to 40.
- The potty changes no score. Out of reach, it changes no beat of a night. A save from before there
  were potties opens with the potty spare.
- Through narrow tubes, she goes back to an old place just as often as the rule says, and a trip ends
  where she drops her whole load.
- In a week she eats no more than seven, from her hoard first and then from the nearest piles. Each
  weather changes just its own measure in its own half of the board. Which wishes a night missed,
  the count of stars, and the best week are only tested too.
- Outside a week, a night is as it was before there were weeks, and a save from then still opens.
- Each hamster's limit, and the measures and scores, match sums worked out by hand. The reasons that
  she gives are true, and so are the causes given for abandoned piles.
- What each change does to the plan, the signs and her scent matches a plain model, and the chores
  clear all but her nest and her hoard.
- Each hamster's first home is within its kit, and each of the six can be agreed on.
- Junk anywhere in one saved home or record leaves the others as they were.
- All that the page draws and says. Page tests read back the picture, the seed count, the wishes, the
  chores, the diary, the ratings, the calendar, the weather and the potty. They also cover dragging,
  Undo, the keys, the records, starting over, a second tab, a missed or damaged save, a full storage
  and a phone's screen. In four crowded homes, they measure that labels and seed counts keep clear
  of each other, but for a corner's fourth label. In every kind of room, they measure where her
  droppings are, and that her face shows.
- The rules under "Touch" and "Lights out". Touch is emulated, and hasn't been tried on a real phone.
- With forced colors, light or dark, every chosen button and tab has a contrast of at least 4.5 to 1,
  and the tool in hand stands out.

## What I decided where the brief is silent

- The cage is a room too, and is bolted in place. It has the dish, which is filled to 12 seeds each
  evening unless a week says not, and the hay rack. Any hamster fits any tube with empty cheeks. If
  her bed has been cut off, she's lifted into the cage at dusk.
- With no bed, she naps in the cage. If that's her toilet, she takes the first other room in reach.
- She picks her bedroom, then her toilet, then her pantry, but a potty in reach settles her toilet
  first. With two rooms, she hoards in her bedroom. Nothing is random, and a tie goes to the chamber
  that's listed first in `parts.stet`.
- Seeds that are swept up, scrubbed out or left in a part that's removed go back in the dish.
- A sign can be moved to suit her after a night, but a changed plan needs another night, unless it's
  put back as it was.
- A night is saved as soon as the lights go out, so skipping it or reloading changes nothing. Visit
  another hamster partway through, and you come back to her morning. Undo reaches back only to that
  morning, or to a week's start or end, or the last change of hamster or save by another tab.
- If a tab has missed another's save, it drops its next change, catches up and says so.

## The code

- `site/src/rules/` has the rules, with no vars or views. `night.stet` is a good place to start.
  `home_spec.stet` and `night_spec.stet` spell out what the claims in `home.stet` and `night.stet`
  mean. `weather.stet` has the week's table.
- `site/src/picture/` draws the board in SVG, and `site/src/panels/` has what's beside and below it.
- `game.stet`, `workshop.stet` and `playback.stet` hold the page's state, and `saved.stet` reads it
  back from the browser.
- `fingers.stet` shares touches between a drag and the browser.
- `test/` has two scripts that drive Chromium, for what a page test can't do.
- `site/src/samples/` has saves from earlier versions, for the tests.
- `proofs/found/` keeps the proofs that took a long search.

The page uses Stet's look, icons, dialogs, toasts, tabs, tooltips, shortcuts, data table and undo. It
leaves out extra/zoomable, because a drag on the board lays tubes and the browser does the zooming,
and extra/sortable, because chambers go on pegs and have no order.
