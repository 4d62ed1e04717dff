# Reviews

## 2027-01-09, at f212815

I drove the built page in Chromium, by mouse, keys and emulated touch. I found two bugs, and none in
her rules.

### Bugs

**1. On a small phone held sideways, the page gets stuck on the board.**

- *Input.* Open a new game on a touch screen of 640×360. Flick up from the toolbar, about 120 pixels
  in 0.15 to 0.2 seconds. Or open it upright at 360×640, scroll down about 155 pixels, and turn the
  phone.
- *Right answer.* A finger can always scroll on to "Lights out" and back to the tools. README.md
  says that it works by touch.
- *What it did.* The board fills the screen, and no swipe scrolls, up or down, in the middle or at
  either edge. No button is in view, and a reload comes back to the same place. Turning the phone
  upright frees it. Slow drags from the top never reach "Lights out" either: only a hard flick
  carries past the board. It sticks at 568×320 too. At 667×375 and 844×390, the margins beside the
  board still scroll.

**2. With the storage full, a damaged home's text is lost without a word.** This one is rare.

- *Input.* Agree with Biscuit, and play a night with Pip. In the saved text, replace "teapot" with
  "kettle", and reload. Fill the site's local storage to its quota with other keys, and visit
  Biscuit. Then remove those keys, and play a night.
- *Right answer.* README.md says that the next save keeps the damaged text aside. So it should be
  under `floor-plan.unread`, or still under `floor-plan` until there's room for it.
- *What it did.* The visit saved over it, with no copy and no warning. Once there was room, no key
  had Pip's old home. The test of this case passes, but its full storage refuses every write, and
  Chromium's accepts one that makes the text shorter.

### For the owner to decide

- **A late click on "Skip to morning" plays the next night.** The button turns into "Lights out"
  when a night ends. I clicked it 0.1 seconds after Monday ended, and Tuesday was played unscooped,
  with no Undo. Pressing Enter on it twice does the same. Only a double click is ignored.
- **No reason names the potty when it's in the room with the toilet sign.** In the ticket's case 7
  it decides Pip's toilet, at 11 against 12. The ratings say so, but her wishes and diary don't.
  The ticket and README.md say that her reasons do.
- **The potty can move her bed.** In pleased Biscuit's tower, it sends her to the hut, at 9 against
  the tower's 17, and so her pantry moves too. README.md says so, but the ticket doesn't cover it.
- **An older version's last night can be judged wrongly,** as README.md warns. A morning saved at
  159c019 now shows "No abandoned piles" as met, beside a chore to sweep 6 seeds from the cage.
- **After a night of a week, the wishes don't say why agreement was lost.** Give Biscuit's week up
  on Thursday morning, and "Home, sweet home" is back, although she just went hungry. Lay a tube,
  and it goes, without the usual "You've remodeled since she agreed".

### What held

- 1,184 nights with all six hamsters, 539 of them in a week, after random remodeling, cleaning,
  potty moves, Undo and reloads. Her choices, piles, ratings, "Tonight", wishes, stars and the
  changes left all matched a model that I wrote separately, and the seeds always added up.
- Hoards of 1,000 seeds, built up by play and moved through narrow tubes one or two at a time. Each
  night started in under 0.1 seconds.
- Two tabs, double clicks, a held Enter, a save cut short, one damaged home, a save from before
  there were potties, the last countable night, and an upright phone.

### What's called proved

In a scratch copy, I made four slips at once, and `stet prove` still passed. Moving the potty wiped
her scents and droppings and moved a sign. Scrubbing her nest didn't upset her. One blanket too few
was spare. She could hoard in her bedroom while another room was free. The program has none of these
slips, but README.md read as if the proofs ruled them out.
