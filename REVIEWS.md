# Reviews

## 2027-01-09, at f212815

I drove the built page in Chromium, by mouse, keys and emulated touch. I found two bugs, and none in
her rules.

### Bugs

**1. On a small phone held sideways, the page gets stuck on the board.**

- *Input.* Open a new game on a touch screen of 640×360. Flick up from the toolbar, about 120 pixels
  in 0.15 to 0.2 seconds. Or open it upright at 360×640, scroll down about 155 pixels, and turn the
  phone.
- *Right answer.* A finger can always scroll on to "Lights out" and back to the tools. README.md
  says that it works by touch.
- *What it did.* The board fills the screen, and no swipe scrolls, up or down, in the middle or at
  either edge. No button is in view, and a reload comes back to the same place. Turning the phone
  upright frees it. Slow drags from the top never reach "Lights out" either: only a hard flick
  carries past the board. It sticks at 568×320 too. At 667×375 and 844×390, the margins beside the
  board still scroll.

**2. With the storage full, a damaged home's text is lost without a word.** This one is rare.

- *Input.* Agree with Biscuit, and play a night with Pip. In the saved text, replace "teapot" with
  "kettle", and reload. Fill the site's local storage to its quota with other keys, and visit
  Biscuit. Then remove those keys, and play a night.
- *Right answer.* README.md says that the next save keeps the damaged text aside. So it should be
  under `floor-plan.unread`, or still under `floor-plan` until there's room for it.
- *What it did.* The visit saved over it, with no copy and no warning. Once there was room, no key
  had Pip's old home. The test of this case passes, but its full storage refuses every write, and
  Chromium's accepts one that makes the text shorter.

### For the owner to decide

- **A late click on "Skip to morning" plays the next night.** The button turns into "Lights out"
  when a night ends. I clicked it 0.1 seconds after Monday ended, and Tuesday was played unscooped,
  with no Undo. Pressing Enter on it twice does the same. Only a double click is ignored.
- **No reason names the potty when it's in the room with the toilet sign.** In the ticket's case 7
  it decides Pip's toilet, at 11 against 12. The ratings say so, but her wishes and diary don't.
  The ticket and README.md say that her reasons do.
- **The potty can move her bed.** In pleased Biscuit's tower, it sends her to the hut, at 9 against
  the tower's 17, and so her pantry moves too. README.md says so, but the ticket doesn't cover it.
- **An older version's last night can be judged wrongly,** as README.md warns. A morning saved at
  159c019 now shows "No abandoned piles" as met, beside a chore to sweep 6 seeds from the cage.
- **After a night of a week, the wishes don't say why agreement was lost.** Give Biscuit's week up
  on Thursday morning, and "Home, sweet home" is back, although she just went hungry. Lay a tube,
  and it goes, without the usual "You've remodeled since she agreed".

### What held

- 1,184 nights with all six hamsters, 539 of them in a week, after random remodeling, cleaning,
  potty moves, Undo and reloads. Her choices, piles, ratings, "Tonight", wishes, stars and the
  changes left all matched a model that I wrote separately, and the seeds always added up.
- Hoards of 1,000 seeds, built up by play and moved through narrow tubes one or two at a time. Each
  night started in under 0.1 seconds.
- Two tabs, double clicks, a held Enter, a save cut short, one damaged home, a save from before
  there were potties, the last countable night, and an upright phone.

### What's called proved

In a scratch copy, I made four slips at once, and `stet prove` still passed. Moving the potty wiped
her scents and droppings and moved a sign. Scrubbing her nest didn't upset her. One blanket too few
was spare. She could hoard in her bedroom while another room was free. The program has none of these
slips, but README.md read as if the proofs ruled them out.

## 2027-01-09, second review, at ecc6708

I drove the built page in Chromium, and looked where the first review didn't: zoom, display settings,
a pen, open dialogs, drags that end badly, and saves that are well formed but wrong. I found two
small bugs. Neither is in her rules, or loses anything. The code hasn't changed since the first
review, so its two are still open.

### Bugs

**3. On an upright phone, zooming in on the board leaves the page stuck.** It's like bug 1, but
doesn't need a small or sideways screen.

- *Input.* Open a new game on an emulated touch screen of 390×664. Pinch on the hint under the board
  to zoom in four times, and drag down until the board fills the screen.
- *Right answer.* A finger can always pan away or zoom back out. README.md says that it works by
  touch.
- *What it did.* No swipe moved the page, and neither a pinch nor a double tap zoomed out. No button
  was in view. A reload moved the view off the board. It sticks at 412×780 too.

**4. In a high-contrast theme, the tool in hand can hardly be read.**

- *Input.* Turn on forced colors, as Windows' contrast themes do (I emulated them), and pick Remove.
- *Right answer.* Its name and icon are as plain as those of a chosen tab or Measure button.
- *What it did.* They're white on pale pink in a light theme, and black on dark purple in a dark
  one. That's a contrast of about 1.2 and 1.5 to 1.

### For the owner to decide

- **A chamber that's let go off the board lands on the last peg that it crossed.** Please Biscuit,
  drag the tower straight down, and let go well below the board. It trades places with the sand
  bath. On a phone, a swipe to scroll that starts on a chamber does the same, and a pinch to zoom
  swapped the box and the wheel. Undo puts it back. README.md's "Let go anywhere but over a peg, and
  nothing changes" holds only for a drag from the tray.
- **A double click with Remove can take a tube that wasn't pointed at.** In Duchess's first home at
  1024×768, double-click the box. The tray appears and pushes the board down, so F3–F4 goes too. At
  1280×800 only the box goes.
- **Holding N plays one night after another.** I held it through Monday, and Tuesday was played
  unscooped, with no Undo.
- **A field's damaged name isn't noticed in a save,** though README.md calls a home damaged if it
  isn't in the right shape. With `homes` misspelled, the game is back on day 1, and with `week`, the
  running week is gone. With `nights`, pleased Biscuit's record goes from 1 night to 0. The page says
  nothing, but a text is kept under `floor-plan.replaced`. I only saw this by editing the save.

### What held

- 300 saves with one or two values swapped, repeated or dropped. None crashed the page or kept me
  from another hamster.
- With storage blocked, play goes on, and the page warns that it can't save. A tab that was frozen,
  or left and reached again by Back, didn't undo another tab's night.
- N does nothing behind a dialog. A double tap on "Give the week up" doesn't answer its question,
  even where "Yes" appears under the finger.
- A pen, Escape or the right button during a drag, dark mode, four other locales, sorting by score,
  and the ratings' headings on going from one hamster to another.
- A night that moves 1,000 seeds plays at 60 frames a second, and seeking, its diary and the next
  day's changes are prompt. One that moves 100,000 through wide tubes starts in under a second.
