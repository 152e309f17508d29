# Waiting for the Corner

Everyone in a dull meeting is secretly watching a shape bounce around a screensaver. In this browser game, you narrow the shape's window so that it strikes a corner as late as possible before the meeting ends. [SPEC.md](SPEC.md) is the owner's brief.

## Start it

The game is written in Stet, and needs Node 22.15 or later. Run this, and open http://127.0.0.1:8080 once the page is built.

    stet run --watch

## Play a round

The page opens in Monday's *lobby*, where the shape is already bouncing but the meeting hasn't begun. The map under the room unfolds the shape's path into one straight line, with later to the right.

1. Wait as long as you like, and click **Start the meeting**. The forecast says "Never".
2. Within five seconds, hold Space or the big button. The window's right edge slides inward.
3. Let go within half a second of a gold diamond appearing on the map. The forecast now says when the corner will come, and what it will pay.
4. Wait, or press F to fast-forward. The corner comes, and pays just that.

To score more, hold on for a diamond that's further to the right. P pauses, and M mutes.

## The rules

### Steps and corners

- Time goes in *steps*, 24 to the second, and each moves the shape by one on each axis. Positions and sizes are whole numbers.
- A *corner* is hitting two walls on the same step. The first ends the round, and is in time up to the meeting's very last step. Nothing else pays.
- It pays its step times the watchers. It earns one star, two in the last quarter of the meeting as it then stands, or three in the last tenth.
- You're the first watcher. A *near miss* is hitting one wall with the other 1, 2, 3 or 4 steps ahead, by the width that the step began with. It draws 4, 3, 2 or 1 more.

### Narrowing the window

- A hold moves the edge inward by one *notch* at a time, and letting go locks the width. The edge waits while the shape is in its way, and stops at a width of 36.
- A round has three *adjustments*, and a hold spends one at its first notch.
- A press that's let go before then is a *tap*. It goes on as a hold until that notch, at most four steps later, and a new press in that time carries on the same hold.
- A pause, a canceled touch or the round's end stops a hold or a tap at once. That's free before its first notch.

### Running over

| Day | Booked steps | Steps for each notch | An overrun adds | Most overruns |
|-|-|-|-|-|
| Monday | 720 | 16 | | 0 |
| Tuesday | 960 | 14 | 240 | 1 |
| Wednesday | 1,080 | 12 | 360 | 1 |
| Thursday | 1,200 | 10 | 240 | 2 |
| Friday | 1,440 | 8 | 360 | 2 |

- When a sixth of the meeting is left, the presenter makes a *call*, unless the end is final or a corner comes on that step. "One more thing…" is an *overrun*, which adds steps, and "Let's wrap up." makes the end final. So does the last overrun that the day allows, and Monday's end is final from the start.
- The number of overruns is the remainder when the shape's steps in the lobby are divided by four, up to the day's most.
- Everything on the page goes by the end as it stands. So an overrun can lower a promised corner's stars, or bring a late corner in time.
- The presenter, the panel and screen readers announce a call for 48 steps, or until the round ends. It switches Fast-forward off, but a hold or a tap carries on through it.
- The lobby says how the day may run over. Until the end is final, the panel says "May run over", and the map says "DUE TO END" and marks the next call. The result gives the total overrun.

### The map and the sounds

- A gold diamond is the corner to come, and a gray one is a corner that's too late. If that's off the map, it's shown at the right edge with an arrow.
- A white *ring* marks the corner that you'd get at each of the next three widths, if you pressed now or went on holding. A width has none if a hold can't reach it, or if it has no corner in time. The rings stay through a pause.
- The rings are labeled with their widths, in one row and in their own order. Widths share a ring on the same step, and are listed widest first. A ring on the gold diamond's step goes round it.
- A pink dot is a near miss. On a map over 560 pixels wide, a label gives the watchers that it draws. That's over the dot, or under it if the label before is over the line and close.
- Each label has a line to its mark and a dark backing, and moves sideways only to make room.
- A step has at most one sound. The round's end comes first, and then a call, a notch, a near miss and a bounce.

### The page

- Pausing, opening the rules or leaving the tab stops the clock, and the room says "Paused". F does nothing then, and the round resumes at the speed that it had.
- A double click on Start or Resume is free. In the half second after either, a click or a touch on the big button counts only if it outlasts that time, and the round stands still until that's known. Keys work at once.
- Choosing a day starts it afresh, without asking.
- The browser keeps each day's best points and best stars. A damaged record counts as never played, and is dropped at the next save. If no records can be read at all, that save keeps their text under "records.unread".
- On a screen of at least 360 by 550, or 640 by 330, all but the close-up is in view at once, and Start and Resume scroll back from that. Nothing overlaps or scrolls sideways, the big button stays put, and buttons are at least 40 pixels each way.
- In high contrast, unearned stars are hollow, and the legend keeps the map's colors. With reduced motion, there's no confetti, and the room is still after a corner.

### What must always hold

- The forecast gives the exact steps to the corner, or correctly says never. After it's shown, only a new press can change the width.
- If the width is left alone, a corner that was promised in time comes on its step and pays its points, whatever is called.
- A hold or a tap that counts brings the corner that its width's ring showed when the button went down, by key, mouse or finger alike.
- The rings have no effect on the round. On every screen above, their labels are whole, inside the map and clear of other words, and no ring or label hides the gold diamond.
- The end moves only at a call, only later, and never once it's final. Three stars can be earned only after it's final.
- Until a call is made, no figure, word, mark or sound depends on which it will be.
- No press that began during the round, or in the second after it, dismisses the result, whenever it's let go. That goes for the days' buttons too.
- Damage to one day's record never costs another day's best.

## Limits

- Stet's pages are experimental, and this one has only been tried in Chromium.
- The layout's promises are for the browser's usual 16-pixel font.
- F, P and M go by the letter that's typed, so they don't work on a keyboard layout that types other letters.
- While the right mouse button is down too, letting go of the left doesn't lock the width.
- Two tabs that save in the same instant may lose a result.
- The lobby decides both the overruns and where the shape starts, so the starting place can hint at them. On Tuesday and Friday, a player can work them out from the forecast's steps to spare.
- In a light high-contrast theme, the close-up's background turns pale.

## What's proved and what's tested

    stet prove          # proves the claims
    stet test           # runs the tests, of which the page's need Chromium
    stet test --scripts # also checks the built site, and needs Python 3.10 or later
    stet release        # writes the site to site/dist

The proofs stop at the page, so a press here is one that has reached the game. These are proved for every round:

- Each step moves the shape and the edge, counts the watchers, spends the adjustments and makes the calls as the rules say. A corner gets the right points and stars.
- The forecast is exact. Whatever is called, a promised corner comes and pays if the width is left alone, and a hold or a tap brings its ring's corner.
- Two rounds that differ only in the calls to come, and are played alike, have the same forecast, corner, rings, near misses and choice of sound until a call is made.
- Taking a step and looking ahead can't hang or crash.

It's also proved that the places in one row of labels never overlap, and that recording a result keeps the higher points and stars and leaves the other days alone. Smaller claims cover the choice of sound, the corners on the map's line and a few painted figures. The last rest on Stet's experimental model of a page, and don't say that the words can be seen.

The rest is only tested. That includes how keys, clicks and touches reach the game, both rules about mistimed presses, pausing, speed, saving and reading the bests, and the numbers in the table of days. It also includes what the page shows and plays: its words, its pictures, whether labels clear the other marks, and its layout at about eighty sizes. Tests also play the example above, and find three stars on each day, from every place where the shape can start.

Most of the artwork was only looked at, and nobody has listened to the sounds.

## The code

The program is in site/src. Its .tests files are named for the module or the subject that they test.

| Files | What they hold |
|-|-|
| bounce, meeting, near_miss, game | These have the rules of a round, with no vars or views. |
| forecast, outlook, rings | These look ahead in a round. |
| unfolded, label_row, cues, records | These work out the map's grid, the labels' places, the choice of sound and the bests. |
| step, promises | These claim what a step does, and what the player is promised. |
| moves, orbit, lemmas | These have the words and the lemmas that the claims use. |
| play, clock, holds, bests, sound | These have the page's state. |
| early_presses, late_presses | These guard against a double click, and against dismissing the result. |
| app, panel, controls, pictures, week, stars, help | These are the views. |
| draw/ | This paints the room, the map and the close-up. |
| player.tests, pixels.tests | These help the page's tests to play and to read the canvases. |
| test/, at the project's top | Its scripts check the built site in Chromium, with the help of chromium.py, player.py, surveyor.py and checks.py. |

The page uses Stet's look, icons, dialog and shortcuts. Space has its own handlers, since shortcuts doesn't hear a key's release. Three parts were left out. extra/zoomable would let the map's end leave the view, toasts would draw the eye from the screensaver, and tooltips need a pointer that's busy holding the button.
