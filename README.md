# The Long Way Down

This is a one-button game in a web page. An orange drops from a balloon onto a mountaintop, and you
get it to a picnic by the sea with as few bruises as you can. There are three trails, of about a
minute each, and the Goat Track's hints teach the game.

## How to play

- **Hold** Space or ↓, or press anywhere, to roll. The side on the ground gathers snow, mud or sand.
- **Let go** to bounce. Each landing chips the outer layer off one of the orange's eight sides.
- **Dress for what's ahead.** Wear snow for drops, baked mud for rocks, and sand for thorns and
  gulls. You have to shed one coat to make room for the next. The gauge shows each side's protection
  against the next hazard, and its empty room in gray. "How to play" has a key to the map.
- **At the picnic,** a cutaway shows the layers and bruises. There's a ribbon each for arriving
  unbruised, nearly clean, and with snow left.

P or Escape pauses and carries on, B goes back, U undoes that, R starts over, and M mutes.

## How to run it

The game is written in Stet, and needs Node 22.15 or later. Run this in the project's folder:

    stet run --watch

Open http://127.0.0.1:8080, and choose "The Millstream". Put Space down, and keep it down while you
click "Drop the orange" and all the way to the picnic. The finish says "The Millstream, in 65.2
seconds" and "74% fresh, in 67 mm of coat", and you win Still chilled. A hold that begins even a
moment after the drop gives another finish.

    stet prove            # proves the claims
    stet test --scripts   # runs the tests, which need Chromium
    stet release          # writes the site to site/dist

The scripts in site/test start Chromium without its sandbox when they're run as root.

## What's proved, and what's only tested

The brief's rules for coats, bruises and the cutaway are proved, for every step of any trail and
however the button is pressed. So are the main rules for ribbons, the logbook, going back and
undoing. Each subject below says just which of its rules are proved, and which are only tested.

Apart from what may be saved, the proofs cover the rules and not the page. It's only tested that a
key, a click or a finger does what it should, that real time is turned into steps, and that the page
shows what the rules answer. No proof says that a run reaches the picnic, or that the page never
stops with an error.

The tests play every trail with generated presses, and check the geometry, the gauge's forecast, the
events behind the chips and sounds, and replays from each mark. Page tests play the game in Chromium
with keys, a mouse and fingers, in windows of many sizes. The scenery and the hints' words were
checked by eye. The sounds are played in tests, but nobody has listened to them.

## The rules

A run goes in steps of 1/120 of a second. Its clock counts those steps, and so stops in a pause.
"The same presses" means that the button is up or down at the same steps.

### Coats

The brief gives no amounts, so these are the game's own. They're all proved.

| When a side | Then |
|-|-|
| rolls onto snow or sand | it gains 1 mm |
| rolls onto mud | it gains 2 mm, or 1 mm if it's thinner than the side opposite, so mud goes on lopsided |
| rolls onto hot slabs | its outer layer bakes where it is, if that's wet mud |
| rolls into water | it loses 2 mm, unless its outer layer is baked mud |
| rolls onto rock, grass or the boardwalk | nothing happens |
| lands from a bounce or a cliff | it loses 3 mm of snow, 4 mm of wet or baked mud, or 6 mm of sand |
| lands with the button held, and not from a cliff | it loses nothing to the landing |
| is struck by a rock, a bramble or a gull | it loses 1 mm |
| is warmed, as each is in turn below the snow line | it loses 1 mm, if its outer layer is snow |

These are proved too:

- A run starts bare, and a side holds at most 10 mm. A coat changes in no other way than the
  table's, and not at all once the orange has crossed the line.
- **Material sticks only to the side touching the ground,** and only while the button is held. The
  ground acts on a rolling side just once each time that it comes down.
- **Layers come off in reverse order.** Whatever stays on a side keeps its place, and each loss
  stops at the layer underneath.
- A held orange leaves the ground only at a cliff.

The geometry is only tested. It says how high a grounded orange sits, which side is down and which
ground is under it. It's also only tested that the slope shows that side on the ground, where the
snow line is, how fast the air melts snow, and that every side gets its turn.

### Blows and bruises

These are proved:

- **An impact bruises only if it exceeds the protection on that side,** and then by exactly the
  difference. A side's protection is the peel's 5, plus the figure in "How to play" for each
  millimeter that it has as the blow arrives.
- Each bruise comes from a landing from a cliff or from an obstacle, so plain bounces never bruise.
- Freshness is 100 less the bruises, and stops at 0.
- The first coat that's advised for a hazard is the best against it.

These are only tested, as are the figures for each millimeter and which side faces a hazard:

- Each cliff, bramble and gull on the three trails strikes once, and nothing clears it.
- A well-timed hop clears a rock. A rock strikes just when it's seen to touch, give or take half the
  fruit's radius, or when the orange rolls too near to hop it.
- The Sea Cliff has no snow near it, so it's advised "snow or wet mud".
- Neither always holding nor never holding avoids bruises.

### The finish

These are proved:

- **Each side's layers are listed exactly in the cutaway,** with none missing, moved, empty or split
  in two.
- Each hazard opens to list its blows, which are just those of the orange that arrived, in order. A
  blow has its side, the layers that met it, their protection, the force and the bruise.
- The listed bruises add up to each side's, so long as the trail has each hazard just once.

It's only tested that the three trails do have each hazard once, and that the printed lists, each
hazard's total and the picture are right. Tests play two trails, one of which ends with all four
materials, and read back every row, every swatch and the color of every millimeter.

### Ribbons and the logbook

The logbook is kept in the browser. These are proved:

- **A ruined orange wins nothing.** A ribbon is won just when its goal is met at 55% fresh or more.
  Under that, the orange is too bruised, and no ribbon goes to one that the picnic calls "Best for
  juice" or "Marmalade".
- A run is entered with its freshness and just the ribbons that it won, each once.
- **A ribbon, once won, is kept.** Runs aren't ranked. A trail keeps every ribbon won on it and,
  separately, its highest freshness, so they may come from different runs. The other trails stay as
  they were.
- A ribbon is marked "New" just when this run won it and the trail didn't have it. A run is "Your
  best on this trail" just when it's the trail's first finish, or a strictly fresher one.
- A practice run is never entered. The compiler checks that only entering a run and muting change
  what's saved.

These are only tested:

- A run that counts is entered under its own trail as it crosses the line, and is still there after
  a reload or after going back. It's added to whatever another tab has saved.
- The title shows each trail's ribbons and freshness, even a saved ribbon whose freshness is under
  55%. The finish shows only this run's ribbons.
- The finish says when the orange is too bruised. So does the gauge after the last hazard, which
  then measures the coat and sets it no target.
- Each trail can be run for all three ribbons, and following the Goat Track's hints wins them.

A ribbon that's been won can still be lost in these ways:

- The browser's storage is full or blocked. The page says that it couldn't save, and the run may be
  gone after a reload.
- The saved logbook is damaged, though the page never writes such a one. It then counts as empty, as
  a whole, without a word on the page. Its text stays in local storage under `logbook` until the
  next finish moves it to `logbook.unread`.
- The browser is killed just after the finish.
- Two tabs finish within a few milliseconds, and one of those runs is lost.

### Going back, and practice

These are proved:

- A run leaves a mark at the summit, and each time that the gauge moves on to the next hazard or to
  the picnic. A mark belongs to what the gauge then names, holds the whole run, and never changes.
- B or "Go back" picks the latest mark that's at least 2 seconds behind on the run's clock, or else
  the summit's.
- **Going back restores the run exactly,** and forgets just the later marks and blows. The same
  presses then give the same finish.
- Going back to any mark but the summit's makes the run practice. It stays so until it goes back to
  the summit, a new orange is dropped, or going back is undone.

These are only tested, as is which hazard the gauge names:

- Each hazard gets one mark, and the map shows the marks so far. They last until a new orange is
  dropped, and aren't saved.
- Going back works in a run, in a pause and at the finish, any number of times. The rocks ahead are
  put back, and the orange waits with "Get ready…". At the summit, it's a new orange, whose run
  counts and has no earlier passes.
- At any finish, "Try again" goes to a hazard's mark, which for the first hazard is the summit's.
  "Try the home stretch" goes to the picnic's.
- Passing a hazard in practice shows its bruising, against the last time that this orange passed it.
  That lasts 3 seconds on the run's clock, and going back clears it.
- A practice finish marks "Would win" on the ribbons that it earned.

### Undoing a slip

These are proved:

- Going back offers Undo, unless the orange had crossed the line, even if it was still coasting. The
  run that follows hasn't crossed it, so a slip there can be undone like any other.
- The offer lasts until the orange has gone 3 seconds from the mark, on the run's clock. Going back
  again in that time starts the 3 seconds afresh, and one Undo takes back all of those presses.
  Undoing ends the offer, and so does a new orange. With no offer, Undo changes nothing.
- **Undo gives back exactly the run, the marks and the passes from before the slip,** whatever was
  played in between. The same presses then give the same finish as if there had been no slip.
- **A slip that's undone never costs a ribbon.** A run that counted counts again. One that was
  practice is practice again, even if the slip reached the summit.

These are only tested:

- While there's an offer, "Undo" shows beside "Practice" and in the pause, and U does the same.
  Pressing the button isn't a hold.
- After an undo, the rocks that had been smashed are smashed again, and the orange waits with "Get
  ready…".
- Starting over and choosing a trail each end the offer, and it always ends before the line.

### Holding and tapping

These are only tested. Random keys, presses and departures from the window are compared with what's
down. Every button outside the finish is tapped in eight ways, alone and beside another finger, and
compared with a click, and a hazard's button at the finish is tapped in those ways too.

- **In a run, the orange is held just when Space, ↓ or a press that began on the slope is down.** So
  a hold lasts through a pause, going back and undoing.
- Leaving the window pauses and lets go. A key that's only repeating after that doesn't hold.
- A key counts on whichever screen it went down, and once it has held in a run, letting it go
  presses no button. Space that goes down and comes up in a menu presses the focused button.
- A key that goes down with Command doesn't hold, since a Mac wouldn't report that it had come up.
- **A tap presses its button exactly once,** whatever other fingers are doing, and the same goes for
  choosing a trail. It neither starts a hold nor ends one.
- A finger presses nothing if it lifts off the button, is interrupted, scrolls or zooms the page, or
  went down somewhere else. No test covers the one that zooms.

### Windows and pictures

These are only tested. The scripts in site/test change the browser's font and reset its graphics.

- In a window of 1280 by 800 or more, the orange and its picnic are in view beside the finish's
  panel, and the cutaway's picture is at least 200 pixels wide with any browser font from 16 to 24.
  Above 16, the panel may cover the picnic and scroll down, and "Roll again" and "Choose a trail"
  stay in view. At 16, an open hazard may push them out of view.
- On a phone that's on its side, the cutaway's picture and the buttons need no scrolling.
- An open hazard may make the panel scroll, but never sideways.
- At any size, the list of keys in "How to play" breaks only between its entries.
- If the browser resets its graphics, every picture is back within a second of its recovery.

## Limits

- Stet's pages are experimental. The game has only been tried in Chromium, and its touch screen was
  emulated.
- Windows under 360 wide, and high-contrast themes, aren't catered for.
- The letter keys need a Latin keyboard layout.

## The code

site/src/rules has the game as plain values, with its claims.

- side.stet is one side's stack, body.stet the motion, and contact.stet when an obstacle meets it.
  run.stet joins them into steps.
- trails.stet has the trails, and a change to one may need a new winning line in trails.tests. Keep
  cliffs far enough apart to land between, or only the last one strikes.
- descent.stet wraps a run with its marks and passes, and slip.stet wraps a descent with the offer
  to undo. Whatever affects the outcome has to be in the run, or a mark won't hold it.
- verdict.stet awards the ribbons, and logbook.stet adds up the runs.
- rulebook.stet and meetings.stet restate the rules for the claims, and tally.stet proves that the
  listed blows add up. They're never built. To change an amount, change both the code and the
  rulebook, and don't merge them.

site/src/art draws on the canvas, and can't change a run. Its camera and finish.css divide a large
window between the picnic and the panel, so change them together, with the size in stage.stet.

The rest of site/src is the page, and app.stet has its screens.

- game.stet has the game in progress and its clock. frame.stet has what's only drawn, such as the
  smashed rocks, and saving.stet the saved logbook.
- hold.stet says whether the orange is held, and keys.stet has the shortcuts. taps.stet turns a tap
  on any button or label into one click, so a button needs only `on.click`.
- guide.stet is "How to play", and hud.stet has the hints on the slope, the map and the gauge.

Each file of tests is named for its subject. The page's tests share the helpers in site/src/helpers,
and presses.tests has the ways in which the rules' tests play a trail.

The page uses Stet's look, icons, dialog, shortcuts, tooltips and data_table. The held key is
handled by hand, since shortcuts reports presses and not releases. The trails are radio buttons and
not tabs, since they have no panels. Hints aren't toasts, since they last for a stretch of ground
and not for a time. Nor are Undo and a pass in practice, since a toast can't be withdrawn on going
back, and would run out during a pause. A hazard opens by a button and not as a `<details>` or a
tab, so that its blows can span the row below it, and several can be open at once.
