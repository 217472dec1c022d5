# Reviews

## 2027-01-09, of d341dc1

Two bugs, both on a touch screen. They were seen in the built site, in Chromium with an emulated
touch screen of 390 by 800, and not on a real phone. Nothing wrong was found in the rules.

### Bugs

**1. A tap on "Undo" is lost if the holding finger lifts first, and the slip then costs the ribbon.**

- Input: with nothing saved, hold a finger down the Millstream for 55 seconds. Lift it, tap "Go
  back", and take hold again, as "Get ready…" invites. Put a second finger on "Undo", lift the
  holding finger, and then lift the one on "Undo". Take hold again, and hold to the picnic.
- Right: the orange waits where it was at 55 seconds, and the finish saves Still chilled, marked
  "New". The ticket says that a slip should cost nothing, and README.md that a second finger can tap
  Undo. It does undo if the two fingers lift in the other order.
- Seen: the tap does nothing. The orange goes on from the Harbor Gulls' mark, and "Undo" stays until
  its 3 seconds run out, so only a player who notices and taps again in time is spared. The finish
  has "Would win" and "Practice: nothing is saved.", and the logbook is empty.

**2. While a finger holds the orange, Pause, "Go back" and Mute ignore a tap.**

- Input: drop the orange on the Millstream, and keep one finger on the slope. After 8 seconds, tap
  Pause with a second finger. Do the same with "Go back", and with Mute.
- Right: each does its job, as its key does while Space is held, and as "Undo" does beside them.
  README.md says that a hold lasts through a pause and through going back.
- Seen: nothing happens, and the orange rolls on. So a player on a phone can't pause without first
  letting go, which bounces the orange. The pause's "Undo" and the finish's "Roll again" also ignore
  a tap while another finger is on the screen.

### For the owner to decide

- **Should Space count as a hold if it goes down in a menu?** Slip at 28 seconds on the Millstream,
  let go, pause, put Space down to be ready, and press U. The orange waits and then bounces, though
  Space is down, until it's pressed afresh. B at the finish does the same. README.md gives this as a
  rule, but it can spoil the run that Undo has just given back.
- **Should a damaged logbook be mentioned on the page?** One unknown ribbon on the Millstream also
  hides the Goat Track's Flawless, without a word. The next finish starts a new logbook, and keeps
  the old text under `logbook.unread`, as README.md says.
- **Do windows under 360 wide matter?** At 320, the cutaway's table scrolls sideways, and part of its
  "Bruise" column is out of view. The tickets ask only for 360, where it fits.

### What was tried, and held

- The rules: 600 random runs of each trail, from presses of one step to holds of several seconds,
  with bursts of one to five slips and an undo after each burst. Every undo matched a twin that never
  slipped. Each hazard got one mark, and each cliff, bramble and gull struck once.
- The ticket's first case. Undo by key, mouse and Enter, and from the pause. The focus after Undo is
  used or runs out. Held Enter, Caps Lock, quick presses of P, and a slip after going back from the
  finish.
- Saving: a second tab that finishes between a slip and its undo, three damaged logbooks, and one
  with an unknown trail. With storage full or blocked, the page says that it couldn't save, and play
  goes on. Two tabs finishing within milliseconds of each other weren't tried.
- The slope and the pause at nine sizes from 320 by 568 to 1280 by 800, and the finish at those and
  at 1280 by 1600 and 3440 by 1000.
- Two planted mistakes, in a copy: saving a practice run, and overwriting the logbook on going back.
  The prover refused the first, and the compiler the second.
