# Reviews

Bugs 1 to 4 have since been fixed, and README.md has the owner's answer to each question below.

## 2027-01-09, of d341dc1

Two bugs, both on a touch screen. They were seen in the built site, in Chromium with an emulated
touch screen of 390 by 800, and not on a real phone. Nothing wrong was found in the rules.

### Bugs

**1. A tap on "Undo" is lost if the holding finger lifts first, and the slip then costs the ribbon.**

- Input: with nothing saved, hold a finger down the Millstream for 55 seconds. Lift it, tap "Go
  back", and take hold again, as "Get ready…" invites. Put a second finger on "Undo", lift the
  holding finger, and then lift the one on "Undo". Take hold again, and hold to the picnic.
- Right: the orange waits where it was at 55 seconds, and the finish saves Still chilled, marked
  "New". The ticket says that a slip should cost nothing, and README.md that a second finger can tap
  Undo. It does undo if the two fingers lift in the other order.
- Seen: the tap does nothing. The orange goes on from the Harbor Gulls' mark, and "Undo" stays until
  its 3 seconds run out, so only a player who notices and taps again in time is spared. The finish
  has "Would win" and "Practice: nothing is saved.", and the logbook is empty.

**2. While a finger holds the orange, Pause, "Go back" and Mute ignore a tap.**

- Input: drop the orange on the Millstream, and keep one finger on the slope. After 8 seconds, tap
  Pause with a second finger. Do the same with "Go back", and with Mute.
- Right: each does its job, as its key does while Space is held, and as "Undo" does beside them.
  README.md says that a hold lasts through a pause and through going back.
- Seen: nothing happens, and the orange rolls on. So a player on a phone can't pause without first
  letting go, which bounces the orange. The pause's "Undo" and the finish's "Roll again" also ignore
  a tap while another finger is on the screen.

### For the owner to decide

- **Should Space count as a hold if it goes down in a menu?** Slip at 28 seconds on the Millstream,
  let go, pause, put Space down to be ready, and press U. The orange waits and then bounces, though
  Space is down, until it's pressed afresh. B at the finish does the same. README.md gives this as a
  rule, but it can spoil the run that Undo has just given back.
- **Should a damaged logbook be mentioned on the page?** One unknown ribbon on the Millstream also
  hides the Goat Track's Flawless, without a word. The next finish starts a new logbook, and keeps
  the old text under `logbook.unread`, as README.md says.
- **Do windows under 360 wide matter?** At 320, the cutaway's table scrolls sideways, and part of its
  "Bruise" column is out of view. The tickets ask only for 360, where it fits.

### What was tried, and held

- The rules: 600 random runs of each trail, from presses of one step to holds of several seconds,
  with bursts of one to five slips and an undo after each burst. Every undo matched a twin that never
  slipped. Each hazard got one mark, and each cliff, bramble and gull struck once.
- The ticket's first case. Undo by key, mouse and Enter, and from the pause. The focus after Undo is
  used or runs out. Held Enter, Caps Lock, quick presses of P, and a slip after going back from the
  finish.
- Saving: a second tab that finishes between a slip and its undo, three damaged logbooks, and one
  with an unknown trail. With storage full or blocked, the page says that it couldn't save, and play
  goes on. Two tabs finishing within milliseconds of each other weren't tried.
- The slope and the pause at nine sizes from 320 by 568 to 1280 by 800, and the finish at those and
  at 1280 by 1600 and 3440 by 1000.
- Two planted mistakes, in a copy: saving a practice run, and overwriting the logbook on going back.
  The prover refused the first, and the compiler the second.

## 2027-01-09, a second review, of 79e603b

The code is as the review above saw it, so its two bugs and three questions are still open. This one
looked elsewhere, and found two smaller bugs, both in the cutaway's picture. They were seen in the
released site, in headless Chromium. Nothing wrong was found in the rules or the listed figures.

### Bugs

**3. With a larger font set in the browser, the cutaway's picture shrinks to a speck, or is gone.**

- Input: set Chromium's default font size to 20 ("Large"), or to 24 ("Very large"), with the zoom at
  100%. In a window of 1280 by 800, hold all the way down the Millstream.
- Right: a picture whose layers and eight numbers can be read, since SPEC.md says that the finish
  shows a cutaway. README.md has the panel scroll "never sideways". A window one pixel narrower gets
  both right, with a picture over 400 pixels wide.
- Seen: at 20, the picture is 61 pixels wide and can't be read, and the window's edge cuts "Roll
  again" in half. At 24 there's no picture at all, and the table runs out of the panel, so that its
  "Bruise" column needs scrolling sideways. At 24 the picture is also just 19 pixels wide at 1440 by
  800, and 76 at 1536 by 864. At 1920 by 950 it's fine.

**4. If the browser resets its graphics at the finish, the cutaway's picture stays blank.**

- Input: finish the Millstream, and have the browser lose and restore its canvases, as it does when
  its graphics process restarts. Here that was forced, by DevTools' `Browser.crashGpuProcess`.
- Right: the picture comes back, as the orange and the picnic beside it do.
- Seen: its place is empty 15 seconds later, and still after resizing the window and opening a
  hazard. The table is intact. This should be rare, and nothing saved is lost.

### For the owner to decide

- **Should a ribbon outlast a browser that's killed just after the finish?** Win Still chilled, kill
  Chromium 2 seconds later, and open it again: the logbook is empty. The ribbon was kept after a kill
  at 10 or 70 seconds, and after an ordinary quit at 2. `stet doc storage -v` says that a kill can
  undo a minute of saves. README.md's list of the ways to lose a ribbon leaves this one out.
- **Should the letter keys work on a keyboard that isn't Latin?** With the key events of a Russian
  layout, P, B, U, R and M do nothing. Space and the buttons in a run don't depend on the layout.
- **Do high-contrast themes matter?** With forced colors on a dark theme, emulated, the map loses its
  grounds and its marks, every swatch is an empty ring, and the cutaway's eight numbers are dark brown
  on black. The words and the tables can still be read.

### What was tried, and held

- The printed finish, after 60 random runs of each trail. Every blow's protection and bruise, each
  hazard's and each side's total, the freshness, the coat and the ribbons were worked out afresh from
  the page's text, and agreed. At eleven sizes from 360 by 700 to 1920 by 950, with the usual font,
  nothing scrolled sideways with the hazards closed or all open. From 1280 by 800 up, the closed panel
  always fitted.
- 6,400 random key presses, repeats, clicks and waits, across all the screens, against a model of
  which screen shows and whether the button is held. No hold stuck or was dropped, no key went dead,
  and there was no error. The mouse was also let go during a pause, and used with both buttons.
- The held Millstream gives the same finish at 10, 60 and 144 frames a second. The hold has to start
  with the drop, though: begun 0.05 seconds late it ends at 91%, and 0.13 late at 69%, and not at 74%.
- The Goat Track's hints, followed from 0 to 1.5 seconds late. Each of nine runs won Easy peeler and
  Still chilled, and four won Flawless too.
- Two tabs finishing together. One run was lost when they were set 0 or 2 milliseconds apart, as
  README.md warns, and neither at 5, 20 or 100. A player would hardly meet this, since leaving a
  window pauses it.
- Leaving the page in a run, and coming back by Back after another tab had saved. A second damaged
  logbook, which doesn't overwrite the first's `logbook.unread`. A save that fails for lack of room,
  which the next finish makes good once there's room.
- The title, the guide, the slope and the finish on four short phone screens, in dark mode.
