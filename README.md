# The Long Way Down

A one-button game on a 2D canvas. An orange drops from a balloon onto a mountaintop, and you get it
to a picnic by the sea. There are three trails, of about a minute each.

## Ribbons and the logbook

- **A ruined orange wins nothing.** A ribbon needs its own goal and at least 55% freshness, which is
  where "Best for juice" ends. Under that, the finish says that the orange is too bruised. So does
  the gauge after the last hazard, which still measures the coat but no longer sets it a target.
- **A ribbon, once won, is kept.** Runs aren't ranked. Each trail keeps every ribbon won on it and,
  separately, the highest freshness of any finished run. The title shows both, and they may come
  from different runs. A logbook from before these rules keeps even a ribbon won under 55%.
- **The finish shows only this run's ribbons,** and marks with "New" each that the trail didn't
  have. It says "Your best on this trail" just for a trail's first finish, or a strictly fresher one.

## Going back, and practice

- **A run leaves a mark** at the summit, and each time that the gauge moves on to the next hazard or
  to the picnic. A mark belongs to what the gauge then names, and holds the whole run. The map shows
  the marks so far. They last until a new orange is dropped, and aren't saved.
- **B or "Go back"** goes to the latest mark that's at least 2 seconds behind on the run's clock, or
  else to the summit. It works in a run, in a pause and at the finish, any number of times. Later
  marks and blows are forgotten, and the orange waits with "Get ready…".
- **Going back restores the run exactly.** The same presses then give the same finish.
- **A run that has gone back is practice, and never changes the logbook,** unless going back is
  undone. Its finish marks "Would win" on the ribbons that it earned. What was saved on crossing the
  line before stays saved.
- **Going back to the summit drops a new orange,** whose run counts and has no earlier passes. It
  too waits with "Get ready…". "Try again" at a trail's first hazard goes there.
- **Passing a hazard in practice** shows its bruising, against the last time that this orange passed
  it. That lasts three seconds on the run's clock, so a pause keeps it up, and going back clears it.
- **At any finish, each hazard opens to list its blows,** with the side, the layers that met the
  blow, their protection, the force and the bruise. They're exactly the blows of the orange that
  arrived, and add up to the cutaway's bruises. "Try again" goes to a hazard's mark, and "Try the
  home stretch" to the picnic's.

## Undoing a slip

- **Going back offers "Undo",** beside "Practice" and in the pause, and U does the same. With no
  offer, there's no button, and U does nothing.
- **Undo puts the orange back exactly as it was before the slip,** with its marks, its passes and
  the rocks that it had smashed. Whatever happened since is forgotten, so the same presses give the
  same finish as if there had been no slip. The orange waits with "Get ready…", and a hold lasts
  through that. Pressing the button isn't a hold.
- **A slip that's undone never costs a ribbon.** A run that counted counts again. One that was
  already practice is practice again, even if the slip reached the summit.
- **The offer lasts until the orange has gone 3 seconds from the mark,** on the run's clock, so a
  pause keeps it up. Going back again in that time starts the 3 seconds afresh, and one Undo takes
  back all of those presses. Undoing, starting over and choosing a trail each end the offer.
- **Going back from past the line brings no offer,** even while the orange is still coasting. The
  run that follows hasn't crossed the line, so a slip in it can be undone like any other.

## Playing

- **Hold** Space or ↓, or press anywhere, to roll. The side on the ground gathers snow, mud or sand.
- **Let go** to bounce. Each landing chips the outer layer off one side.
- **Dress for what's ahead:** snow for drops, baked mud for rocks, and sand for thorns and gulls. A
  side holds only 10 mm, so you have to shed one coat to make room for the next. The gauge shows
  each side's protection against the next hazard, and its empty room in gray. The Sea Cliff has no
  snow near it, so it's advised "snow or wet mud". "How to play" has a key to the map.
- A well-timed hop clears a rock. Nothing clears brambles or gulls.
- Snow melts lower down unless it's covered. Mud goes on lopsided, and bakes on hot slabs. Water
  washes off all but baked mud.
- The picnic shows a cutaway of the layers and bruises. It has a ribbon each for arriving unbruised,
  nearly clean, and with snow left. Each trail's ribbons and best freshness are kept in the browser.
- In a window of 1280 by 800 or more, the orange and its picnic are in view beside the finish's
  panel. On a phone that's on its side, the cutaway's picture and the buttons need no scrolling.
  An open hazard may make the panel scroll, but never sideways.
- In a window of 1280 by 800 or more, the cutaway's picture is at least 200 pixels wide with any
  browser font from 16 to 24. Above 16, the panel may cover the picnic and scroll down, and "Roll
  again" and "Choose a trail" stay in view.
- If the browser resets its graphics, every picture is back within a second of its recovery.
- P or Escape pauses and carries on, B goes back, U undoes that, R starts over, and M mutes. A hold
  lasts through a pause and through going back, but leaving the window pauses and lets go.
- **In a run, the orange is held just when Space, ↓ or a press that began on the slope is down,**
  unless the window has been left since. A key counts on whichever screen it went down, and once it
  has held in a run, letting it go presses no button. Space that goes down and comes up in a menu
  presses the focused button. A key that goes down with Command doesn't hold, since a Mac wouldn't
  report that it had come up.
- **A tap presses its button exactly once,** whatever other fingers are doing, and the same goes for
  choosing a trail. It neither starts a hold nor ends one. A finger presses nothing if it lifts off
  the button, is interrupted, scrolls or zooms the page, or went down somewhere else.
- At any size, the list of keys in "How to play" breaks only between its entries.

It's written in Stet, whose pages are experimental. It has only been tried in Chromium, and its
touch screen was emulated.

    stet run --watch      # serves it at http://127.0.0.1:8080
    stet test --scripts   # needs Node 22.15 or later, and Chromium
    stet prove
    stet release          # writes the site to site/dist

## Limits

- A damaged logbook counts as empty, as a whole, without a word on the page. The page never writes
  one. Its text stays in the browser's local storage under `logbook` until the next finish moves it
  to `logbook.unread`.
- Windows under 360 wide, and high-contrast themes, aren't catered for.
- The letter keys need a Latin keyboard layout.
- A browser that's killed just after a finish may lose that run.

## The rules that it keeps

The brief gives no amounts, so these are the game's own. A run goes in steps of 1/120 of a second,
and the amounts are proved for every step, on any trail and however the button is pressed.

| When a side | Then |
|-|-|
| rolls onto snow or sand | it gains 1 mm, up to 10 mm in all |
| rolls onto mud | it gains 2 mm, or 1 mm if it's thinner than the side opposite |
| rolls onto hot slabs | its outer layer bakes, if that's wet mud |
| rolls into water | it loses 2 mm, unless its outer layer is baked mud |
| rolls onto rock, grass or the boardwalk | nothing happens |
| lands from a bounce or a cliff | it loses 3 mm of snow, 4 mm of wet or baked mud, or 6 mm of sand |
| lands with the button held, and not from a cliff | it loses nothing to the landing |
| is struck by a rock, a bramble or a gull | it loses 1 mm |
| is warmed, as each is in turn below the snow line | it loses 1 mm, if its outer layer is snow |

Each loss stops at the layer underneath. The ground acts on a rolling side just once each time that
it comes down, and nothing changes the orange once it has crossed the line. It's also proved that a
run starts bare, and that a held orange leaves the ground only at a cliff.

**Apart from what may be saved, the proofs cover the rules and not the page.** For every rule here,
it's only tested that a key, a click or a finger does what it should, and that the page shows what
the rules answer. "The same presses" means that the button is up or down at the same steps, and
turning real time into steps is only tested too. No proof says that a run reaches the picnic, or
that the page never stops with an error.

| Rule | Proved | Only tested |
|-|-|-|
| Material sticks only to the side touching the ground. | A side grows only if the button is held, the orange is grounded and that side is the one that's down. It gains only what that ground is made of, in the amounts above. | The geometry that says how high a grounded orange sits, which side is down and which ground is under it. That the slope shows that side on the ground. |
| Layers come off in reverse order. | Whatever stays on a side keeps its place, so nothing leaves from under something else. A side loses nothing unless it's the one that bounces, rolls in water or is struck, apart from uncovered snow below the snow line. Mud bakes where it is, and only on a side that's held against hot slabs. | Where the snow line is, how fast the air melts snow, and that every side gets its turn. |
| An impact bruises only if it exceeds the protection on that side. | A side's protection is the peel's 5, plus the figure in "How to play" for each millimeter as the blow arrives. A blow bruises its side by exactly its force less that, or not at all. Each bruise comes from a landing from a cliff or from an obstacle on the route, so plain bounces never bruise. | Those figures. Which side faces a hazard, and whether a rock, a bramble or a gull strikes at all. That a rock strikes just when it's seen to touch, give or take half the fruit's radius, or when the orange rolls too near to hop it. That each cliff, bramble and gull on the three trails strikes once. |
| Each side's layers are listed exactly in the cutaway. | The list of layers spells out the side's stack, with none missing, moved, empty or split in two. | The printed list and the picture. Tests play two trails, one of which ends with all four materials, and read back every row, every swatch and the color of every millimeter. |
| Going back restores the run exactly. | A mark is left just when the gauge moves on, holds the whole run, and never changes. Going back puts that very run in place, and forgets just the later marks. From there, the same presses give the same finish. "Go back" picks the latest mark that's at least 2 seconds behind, or else the summit's. | Which hazard the gauge names, and that each gets one mark. Which mark "Try again" picks. The rocks that are put back, and the bruising that's shown on passing a hazard. |
| Practice never changes the logbook. | Going back to any mark but the summit's makes a run practice. It stays so until it goes back to the summit, a new orange is dropped, or going back is undone. A practice run is never saved. | What a practice finish shows. |
| After an undo, the same presses give the same finish. | Undo gives back exactly the run and the marks from before the slip, whatever was played in between. After several slips in one offer, that's from before the first. Going back offers Undo unless the line had been crossed, and the offer lasts until 3 seconds from the mark last gone back to. Undoing or dropping a new orange ends it. With no offer, Undo changes nothing. | The wait, the hold and the smashed rocks. That an offer always ends before the line. |
| A slip that's undone never costs a ribbon. | A run that counted before the slip counts again after the undo, and one that was practice is practice again. | That a run which counts is saved at the picnic. |
| The listed blows are those of the orange that arrived. | Each hazard lists all of the run's blows from it, in order. A blow has the layers that its side had as it arrived, their protection, and the bruise that follows. The listed bruises add up to each side's, so long as the trail has each hazard just once. | That the three trails have each hazard just once. The total that's shown for a hazard. |

It's also proved that the first coat advised for a hazard is the best against it, and that freshness
is 100 less the bruises and stops at 0. Of ribbons and the logbook, it's proved that:

- A ribbon is won just when its goal is met at 55% fresh or more, and never by an orange that the
  picnic calls "Best for juice" or "Marmalade". An orange is too bruised just when it's under 55%.
- A run is entered in the logbook with its freshness and just the ribbons that it won, each once.
- After a run is entered, its trail has just the ribbons that it had and those that the run won, and
  the higher of the two freshnesses. The other trails are as they were. So no run takes a ribbon
  from any trail, or lowers its freshness.
- A ribbon counts as new just when the run won it and the trail didn't have it, and a run as the
  best just when it's the trail's first, or strictly fresher.

The compiler checks that only entering a run and muting change what's saved. It's only tested that
the page enters the right run under the right trail, and that the logbook is still there after a
reload. A ribbon that's been won can still be lost in these ways:

- The browser's storage is full or blocked. The page says that it couldn't save, and the run may be
  gone after a reload.
- The saved logbook is damaged, and so counts as empty.
- The browser is killed just after the finish.
- Two tabs finish within a few milliseconds, and one of those runs is lost. Otherwise a run is added
  to whatever another tab has saved.

Tests show that each trail can be run for all three ribbons, that neither always holding nor never
holding avoids bruises, and that following the first trail's hints wins it. Others play every trail
with generated presses, and check the geometry, the forecast, the events behind the chips and
sounds, and replays from each mark. Page tests cover the keys, mouse and touch, holding on through a
pause, the shortcuts in each dialog, going back, undoing and practice, the lists of blows, old and
damaged logbooks, phone sizes, and what's in view at the finish. The scenery and the hints' words
were checked by eye. The sounds are played in tests, but nobody has listened to them.

The rules for taps and for the hold are only tested. Every button outside the finish is tapped in
eight ways, alone and beside another finger, and compared with a click, and a hazard's button at the
finish is tapped in those ways too. Random keys, presses and departures from the window are compared
with what's down. No test covers a finger that zooms the page. Two scripts in site/test drive the
built site in Chromium, to change the browser's font and to reset its graphics.

## The code

- site/src/rules has the game as plain values, with its claims. side.stet is one side's stack,
  body.stet the motion, contact.stet when an obstacle meets it, and run.stet joins them in fixed
  steps of 1/120 s. trails.stet has the trails, and a change to one may need a new winning line in
  trails.tests. Keep cliffs far enough apart to land between, or only the last one strikes.
- descent.stet, in that folder, wraps a run with its marks and passes. Whatever affects the outcome
  has to be in the run, or a mark won't hold it. tally.stet proves that the listed blows add up.
- slip.stet wraps a descent with the offer to undo, which holds the whole descent from before the
  slip. game.stet keeps beside it what's only drawn, such as the smashed rocks.
- rulebook.stet and meetings.stet restate the rules for the claims, and are never built. To change
  an amount above, change both the code and the rulebook, and don't merge them.
- site/src/art draws on the canvas, and can't change a run. Its camera and finish.css divide a large
  window between the picnic and the panel, so change them together, with the size in stage.stet.
- The rest of site/src is the page. game.stet has its state, keys.stet its keyboard, and app.stet
  its screens. taps.stet turns a tap on any button or label into one click, so a button needs only
  `on.click`.

The page uses Stet's look, icons, dialog, shortcuts, tooltips and data_table. The held key is
handled by hand, since shortcuts reports presses and not releases. The trails are radio buttons and
not tabs, since they have no panels, and hints aren't toasts, since they last for a stretch of
ground and not for a time. Nor is a pass in practice, since a toast can't be withdrawn on going back,
and would run out during a pause. The same goes for Undo. A hazard opens by a button and not as a
`<details>` or a tab, so that its blows can span the row below it, and several can be open at once.
