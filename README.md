# The Long Way Down

A one-button game on a 2D canvas. An orange drops from a balloon onto a mountaintop, and you get it
to a picnic by the sea. There are three trails, of about a minute each.

- **Hold** Space or ↓, or press anywhere, to roll. The side on the ground gathers snow, mud or sand.
- **Let go** to bounce. Each landing chips the outer layer off one side.
- **Dress for what's ahead:** snow for drops, baked mud for rocks, and sand for thorns and gulls. A
  side holds only 10 mm, so you have to shed one coat to make room for the next. The gauge shows
  each side's protection against the next hazard.
- Snow melts lower down unless it's covered. Mud goes on lopsided, and bakes on hot slabs. Water
  washes off all but baked mud.
- The picnic shows a cutaway of the layers and bruises. It has a ribbon each for arriving unbruised,
  nearly clean, and with snow left. Your best run on each trail is kept in the browser.
- P or Escape pauses, R starts over, and M mutes.

It's written in Stet, whose pages are experimental. It has only been tried in Chromium.

    stet run --watch    # serves it at http://127.0.0.1:8080
    stet test           # needs Node 22.15 or later, and Chromium
    stet prove
    stet release        # writes the site to site/dist

## The rules that it keeps

| Rule | Proved | Only tested |
|-|-|-|
| Material sticks only to the side touching the ground. | In any step of a run, a side grows only if the button is held, the orange is grounded and that side is the one that's down. It gains only what that ground is made of. | The geometry that says when the orange is grounded and which side is down, and that rolling does gather. |
| Layers come off in reverse order. | In any step, whatever stays on a side keeps its place, so nothing leaves from under something else. Mud may bake where it is. A chip stops at the next layer, and covered snow doesn't melt. | How much a bounce, a blow or water takes off. |
| An impact bruises only if it exceeds the protection on that side. | A blow bruises its side by exactly its force less that side's protection, or not at all. Each side's bruise is the sum of what hazards did to it, so plain bounces never bruise. | The sum that gives a side's protection, and which side a hazard meets. |
| Each side's layers are listed exactly in the cutaway. | The list of layers spells out the side's stack, with none missing, moved, empty or split in two. | That the page prints and paints that list. A test plays a run, and reads back every row and the color of every millimeter. |

It's also proved that no side holds over 10 mm, that the recommended coat is the best against its
blow, that "Flawless" means no bruise and "Still chilled" some snow, and that entering a run in the
logbook never lowers a trail's count of ribbons.

Tests show that each trail can be run for all three ribbons, that neither always holding nor never
holding avoids bruises, and that following the first trail's hints wins it. Page tests cover the
keys, mouse and touch, pausing, saved runs and phone sizes. The scenery was checked by eye. The
sounds are played in tests, but nobody has listened to them.

## The code

- site/src/rules has the game as plain values, with its claims. side.stet is one side's stack,
  body.stet the motion, and run.stet joins them in fixed steps of 1/120 s. trails.stet has the
  trails, and a change to one may need a new winning line in trails.tests.
- site/src/art draws on the canvas, and can't change a run.
- The rest of site/src is the page. game.stet has its state, and app.stet its keys and screens.

The page uses Stet's look, icons, dialog, shortcuts, tooltips and data_table. The held key is
handled by hand, since shortcuts reports presses and not releases. The trails are radio buttons and
not tabs, since they have no panels, and hints aren't toasts, since they last for a stretch of
ground and not for a time.
