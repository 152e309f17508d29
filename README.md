# Waiting for the Corner

Everyone in a dull meeting is secretly watching a screensaver. Narrow its window so that the shape strikes a corner as late as possible before the meeting ends.

**Hold** the big button or Space to slide the window's right edge inward. **Release** to lock the width and get a forecast. The map under the room unfolds the bouncing path into one straight line, with later to the right. A gold diamond is a corner, a pink dot is a near miss, and a white ring is where one more nudge would put the corner. F fast-forwards, P pauses and M mutes.

There are five meetings, each longer than the last and with a quicker edge. The browser remembers your best in each.

It's written in Stet, whose pages are experimental. It has only been tried in Chromium.

    stet run --watch    # serves it locally, and needs Node 22.15 or later
    stet prove          # proves the claims
    stet test           # runs the tests, of which the page's need Chromium
    stet release        # writes the site to site/dist

## The rules

From the [brief](SPEC.md):

- Positions and window sizes are whole numbers. Only the pictures glide between steps.
- A corner counts only when both walls are hit on the same step.
- The forecast after each release gives the exact steps to the corner, or correctly says never.
- There are three adjustments.
- Each near miss draws more watchers, but only a corner before the meeting ends pays.

Decided here, where the brief is silent:

- The first corner ends the round, even during a hold. One on the meeting's very last step is in time.
- A corner pays the watchers times the step that it came on. It earns one star, two in the meeting's last quarter, or three in its last tenth.
- A near miss is hitting one wall with the other 1 to 4 steps ahead. It draws 4, 3, 2 or 1 watchers.
- The edge waits while the shape is in its way, so a wall can't be brought to the shape. It stops at a width of 36.
- An adjustment is spent when the edge first moves, so a hold that moves nothing is free.
- The shape bounces before the meeting starts, so each try begins somewhere else.
- Pausing, opening the rules or leaving the tab locks the width and stops the clock.

## What's proved

- The shape moves one unit on each axis at each step, and turns just when it reaches a wall. It's in a corner just when it touches two walls (bounce.stet).
- The forecast names the first step on which the shape will be in a corner, and says never only if there's no such step, however far off. That holds for every position and heading, in any window with 2 to 100 units of travel each way (forecast.stet, against the step-by-step account in orbit.stet).
- If the width is left alone, the meeting ends in a corner on the very step that was forecast. If the forecast was too late or never, it ends with no corner (outlook.stet).
- There are points just when the round ended in a corner, which can't be after the meeting's last step. They're the watchers times the step (game.stet).
- The width changes only during a hold, only inward and by one at a time, and the edge never moves onto the shape. A hold that moves it spends one of three adjustments.
- The watchers grow on each step that's judged a near miss, and change on no other. The judging is only tested.
- A corner that the map's geometry puts on the line ahead is one that the shape strikes (unfolded.stet). That the map leaves none out is only tested.
- Recording a result keeps the higher points and the higher stars, and leaves the other meetings' records alone (records.stet).

## What's only tested

- That the edge does move when held, at its pace, and stops at the narrowest width.
- The stars' thresholds, the white ring's prediction, and which sound goes with a notch, a near miss and a corner.
- That every meeting opens on "never", and that three stars can be had from every place where it can start.
- The page: its figures and words, the keys, mouse and touch, interrupted holds, pausing, saving, and fitting a phone. Tests read back pixels for the map's marks and corners, the close-up's paths, the shape in its corner, the clock and the watchers at the table.

The rest of the artwork, including the crowd in the corridor, was only looked at. Nobody has listened to the sounds.

## The code

It's all in site/src.

| | |
|-|-|
| The rules, with no vars or views | bounce, forecast, orbit, meeting, near_miss, game, outlook, unfolded, records, cues |
| The state | play, sound |
| The views | app, panel, controls, pictures, week, stars, help |
| The painting of the three canvases | draw/ |

It uses Stet's look, icons, dialog and shortcuts. Space has its own handlers, since shortcuts doesn't hear a key's release. Three other parts were left out. extra/zoomable would let the end of the map leave the view, just when the player has to watch it. Near misses are called out on the screen that's being watched, and not in toasts. The map has a legend in place of tooltips, since the pointer is busy holding the button.
