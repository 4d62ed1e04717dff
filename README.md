# The Hamster's Floor Plan

Connect tubes and chambers for a hamster that decides for herself which is the bedroom, the pantry
and the toilet. You put up the signs, but she can't read.

- **By day,** hang chambers on the pegboard, and drag wide or narrow tubes between the pegs.
- **At night,** watch her rate each room by darkness, draft, traffic and distance, and then move her
  bedding and seeds. With stuffed cheeks she sticks in narrow tubes, and goes round or drops a pile.
- **In the morning,** read her reasons, clean carefully and remodel, until your three signs and her
  four wishes are all met.

There are six hamsters, each with her own kit and quirks. It works by mouse, touch or keyboard, and
keeps your homes in the browser. "How to play", on the page, has the rest.

It's written in Stet, whose pages are experimental, and has only been tried in Chromium.

    stet run --watch    # serves it at http://127.0.0.1:8080 (needs Node 22.15 or later)
    stet test           # some of the page tests need Chromium
    stet prove
    stet release        # writes the site to site/dist

## The rules, and what's proved

These are proved for every floor plan and every hamster. A proof says nothing of a call that panics
or never ends, so that a night always plays to its end is only tested, on random plans.

1. **Every seed is in the dish, a cheek or a pile, or has been eaten** (`stock.stet`). That holds at
   every beat of a night. A night adds only what fills the dish, and no cleaning or remodeling makes,
   loses or eats a seed (`home.stet`).
2. **She uses only tubes that she fits through with her current load** (`trail.stet`). From one beat
   to the next she stays put, or goes through one tube that's wide, or narrow with a load within her
   limit. Seeds and bedding both count.
3. **She never chooses one room for both bed and toilet when another is reachable** (`choice.stet`).
   That covers any route of tubes from the cage to another chamber, and her pantry isn't in her
   toilet then either. She sleeps only in the bed that she chose, and relieves herself only in the
   toilet that she chose (`night.stet`, `trail.stet`).

It's also proved that no two chambers share a peg, and that a change that's refused alters nothing.

## What's only tested

- Her routes are the shortest, she goes round when she can, and she drops no more than she must.
- She takes the best room that's left, and carries her things to the right ones.
- The measures and scores match sums worked out by hand.
- No home uses more than its kit, and each of the six can be agreed on.
- All that the page draws and says. Page tests read back the picture, the seed count, the wishes, the
  chores, the diary and the ratings. They also cover dragging, Undo, the keys, a second tab, a damaged
  save and a phone's screen.

## What I decided where the brief is silent

- The cage is a room too, and is bolted in place. It has the dish, which is filled to 12 seeds each
  evening, and the hay rack. A room is reachable if tubes join it to the cage, since any hamster fits
  any tube with empty cheeks. If her bed has been cut off, she's lifted into the cage at dusk.
- She picks her bedroom, then her toilet, then her pantry. With two rooms, she hoards in her bedroom.
  Nothing is random, and a tie goes to the chamber that's listed first in `parts.stet`.
- Seeds that are swept up, scrubbed out or left in a part that's removed go back in the dish.
- A sign can be moved to suit her after a night, but a changed plan needs another night.
- A night is saved as soon as the lights go out, so skipping it or reloading changes nothing. Undo
  reaches back only to that morning.

## The code

- `site/src/rules/` has the rules, with no vars or views. `night.stet` is a good place to start.
- `site/src/picture/` draws the board in SVG, and `site/src/panels/` has what's beside and below it.
- `game.stet`, `workshop.stet` and `playback.stet` hold the page's state.

The page uses Stet's look, icons, dialogs, toasts, tabs, tooltips, shortcuts, data table and undo. It
leaves out extra/zoomable, because a drag on the board lays tubes and can't also pan, and
extra/sortable, because chambers go on pegs and have no order.
