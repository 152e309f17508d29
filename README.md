# Waiting for the Corner

Everyone in a dull meeting is secretly watching a screensaver. Narrow its window so that the shape strikes a corner as late as possible before the meeting ends.

**Hold** the big button or Space to slide the window's right edge inward. **Release** to lock the width and get a forecast, or **tap** to narrow it by one. The map under the room unfolds the bouncing path into one straight line, with later to the right. A gold diamond is a corner, a gray one is a corner that's too late, a pink dot is a near miss, and the white rings are where the corner would be at each of the next three widths. F fast-forwards, P pauses and M mutes.

There are five meetings, each booked for longer than the last and with a quicker edge. From Tuesday on they may run over, which can make a safe corner an early one. The browser remembers your best in each, however long that try ran.

It's written in Stet, whose pages are experimental. It has only been tried in Chromium.

    stet run --watch    # serves it locally, and needs Node 22.15 or later
    stet prove          # proves the claims
    stet test           # runs the tests, of which the page's need Chromium
    stet test --scripts # also checks the built site, and needs Python 3.10 or later
    stet release        # writes the site to site/dist

## The rules

From the [brief](SPEC.md):

- Positions and window sizes are whole numbers. Only the pictures glide between steps.
- A corner counts only when both walls are hit on the same step.
- The forecast after each release gives the exact steps to the corner, or correctly says never.
- There are three adjustments.
- Each near miss draws more watchers, but only a corner before the meeting ends pays.

Where the brief is silent:

- The first corner ends the round, even during a hold. One on the meeting's very last step is in time.
- A corner pays the watchers times the step that it came on. It earns one star, two in the meeting's last quarter, or three in its last tenth.
- A near miss is hitting one wall with the other 1 to 4 steps ahead. It draws 4, 3, 2 or 1 watchers. It's judged once, by the width that its step began with.
- When a notch and a near miss share a step, only the notch sounds.
- The edge waits while the shape is in its way, so a wall can't be brought to the shape. It stops at a width of 36.
- An adjustment is spent when the edge first moves.
- A press that's let go before the edge has moved is a tap. It counts as a hold that's let go just after that first move, which comes within four steps. So it narrows by exactly one, for one adjustment, and brings the corner of that width's ring. Until then the page looks as it does during a hold. A new press in that time carries on the same hold.
- Before its first move, a tap or a hold is dropped, and is free, if the game is paused, the round ends or the browser cancels the touch. A canceled touch that was carrying on a tap drops the tap too, since they're one hold.
- Every forecast that's shown is exact, and the width never changes after it without a new press.
- The shape bounces before the meeting starts, so each try begins somewhere else.
- In the half second after Start or Resume, a click or a touch on the big button counts only if it outlasts that time, so a double click is free. The round stands still while such a press is down, until it's let go or the half second is up. One that counts then plays out as Space pressed on the same step would. Keys work at once.
- For a second after a round ends, Space, the result's buttons and the days' buttons do nothing. A press that goes down before that second is up never works them, whenever it's let go.
- Pausing, opening the rules or leaving the tab locks the width and stops the clock. The room says "Paused", below the screensaver. F does nothing during a pause, and the round resumes at the speed that it had.
- Choosing a day starts it afresh, without asking.
- A day whose saved record can't be read counts as never played, and that record is dropped at the next save. If the records can't be read at all, as when their text isn't JSON, there are no bests, and the next save keeps that text under "records.unread".
- On any screen of at least 360 by 550 upright, or 640 by 330 sideways, the room, the map, the forecast, the figures and the buttons are all in view at once, and so are the lobby's words and the result. Only the close-up may have to be scrolled to, and Start and Resume scroll back from it. Nothing overlaps or scrolls sideways, and the big button stays put, apart from sinking a little while it's held.
- Buttons are at least 40 pixels each way.
- With the browser's forced colors on, an earned star is filled and any other is hollow. The legend's marks keep the map's colors, on a dark backing.

The rings:

- Each of the three widths just below the current one has a white ring. It marks the step on which the corner comes for a player who presses now, or goes on holding, and lets go when the panel shows that width. A later press may have different corners, and the rings move to show them. They make no allowance for reaction time.
- A width has no ring if its corner is too late or never comes, or if the hold can't get there, because the round would end first or the width is under 36. The others still have theirs. So there are none in the lobby, at the result or once the last adjustment is let go, and they stay through a pause.
- Each ring is labeled with its width. Widths whose corners come on the same step share a ring, whose label lists them widest first, as in "78, 77, 76".
- The labels are in one row under the line, in the same order as their rings, and a short line joins each to its own. They move sideways only when they'd meet each other or the map's edge. Each has a dark backing, so that the deadline and the next call's line pass behind it.
- A ring on the gold diamond's own step is drawn larger, round the diamond, so that both can be seen.

The near misses' labels:

- A map that's over 560 pixels wide labels each near miss with the watchers that it draws. A short line joins the label to its dot, and other lines pass behind its dark backing.
- A label is over its dot, or under it if the one before is over the line and close. It moves a few pixels sideways only to clear the gold diamond or another label. The dots stay on their steps.

Running over:

| Day | Booked steps | An overrun adds | Most overruns |
|-|-|-|-|
| Monday | 720 | | 0 |
| Tuesday | 960 | 240 | 1 |
| Wednesday | 1,080 | 360 | 1 |
| Thursday | 1,200 | 240 | 2 |
| Friday | 1,440 | 360 | 2 |

- Monday's end is final from the start. On the other days the presenter makes a call at the end of the step that leaves a sixth of the meeting's current length, unless a corner comes on that step.
- "Let's wrap up." makes the end final. "One more thing…" is an overrun, after which there's another call, unless it was the day's last.
- The number of overruns is the remainder when the shape's steps in this try's lobby are divided by four, capped at the day's most. Those steps also set where the shape starts, so a memorized starting place can hint at a day's overruns.
- Steps left, the clock, the map, its star bands, the forecast and the rings go by the end as it stands, and follow an overrun on its very step.
- Stars go by the length when the corner comes, so an overrun can lower a promised corner's stars, but never its points. A corner that was too late may come in time, and then pays as usual.
- A call leaves the shape, the width, the watchers and the adjustments alone, and a hold or a waiting tap carries on through it. It switches Fast-forward off on its very step, and its sound replaces any other on that step.
- The lobby says, under Start, how often the day may run over and by how many seconds. Until the end is final, the forecast adds "May run over", even during a hold, and the map reads "DUE TO END" and marks the next call.
- The presenter, the panel and screen readers give a call for 48 steps, counting its own, or until the round ends. In the panel it takes the place of the heading "Forecast". "Running over by 240 steps" is what that call added, and the result's "Ran 480 steps over" is the total.
- On any day, a corner that's too late has a gray diamond: in its place if its middle is on the map, and otherwise at the right edge with an arrow. The legend explains it and the rings on every screen.

These must always hold:

- Until a call is made, no figure, word, mark or sound depends on which it will be.
- The end moves only at a call, only later, and never once it's final. Three stars can be earned only after it's final.
- If the width is left alone, a corner that was promised in time comes on its step and pays its points, whatever is called.
- A hold that counts brings the corner that the ring showed when the button went down, by key, mouse or finger alike.
- No press that began during the round, or in the second after it, dismisses the result.
- Damage to one day's record never costs another day's best.
- The rings only show. They have no effect on the round or its points.
- Every ring's label is whole and inside the map, and overlaps no other words, on every screen that's promised above. No ring or label hides the gold diamond.

## Limits

- The layout's promises are for the browser's usual 16-pixel font.
- F, P and M go by the letter that's typed, so they don't work on a keyboard layout that types other letters.
- While the right mouse button is down too, letting go of the left doesn't lock the width.
- Two tabs that save in the same instant may lose a result.
- On Tuesday and Friday, a player can work the overruns out from the steps to spare.
- In a light high-contrast theme, the close-up's background turns pale.

## What's proved

The proofs are about the game's rules, and stop at the page. That a key, a click or a touch reaches the game, that the page shows what was worked out, and that a result is saved, are only tested.

So a "press" or a "release" below is one that has reached the game. The page ignores a press during a pause, and a pause or a canceled touch drops a waiting tap. It also holds back a click or a touch until half a second after Start or Resume. That the round waits for it is only tested.

"In time" means by the meeting's end as it stands, without any overruns that are still to be called.

The shape and its forecast (bounce.stet, forecast.stet, outlook.stet and game.stet):

- Until the round ends, the shape moves one unit on each axis at each step, and turns just when it reaches a wall, whatever the edge is doing. It's in a corner just when it touches two walls.
- The forecast gives the exact steps to the first corner, and says never only if there's none, however far off. That holds for every position and heading, in any window with 2 to 100 units of travel each way.
- If the forecast is too late or never, and the width is left alone, no corner comes in time.

What the player is promised, at any moment of any round (promises.stet):

- Lock the width and wait, and a promised corner comes on its step, with the promised points, watchers and near misses, whatever is called. Only an overrun can change its stars, and only by lowering them.
- With no corner promised and no overrun, the meeting ends as the map showed.
- A corner that's too late comes on its step, and pays as usual, if the meeting runs over that far. Otherwise it pays nothing.
- Press now, or go on holding, and let go at a ring's width, and the corner comes on that ring's step, whatever is called. You can let go at any time before the edge moves again.
- Each of the next three widths has a ring, unless the hold can't get there or it brings no corner in time. No other width has one.
- No ring is on a step that has gone by or is too late, or is for a width under 36. There are none unless you're holding or could start a hold.
- A tap narrows the window by exactly one, within four steps, for one adjustment. It brings the corner of that width's ring, and with no ring it brings none in time. If the round ends before the edge moves, the tap is free.
- Once a hold or a tap is over, only a new press can change the width or spend an adjustment.

The round (game.stet, near_miss.stet and meeting.stet):

- The first corner ends it, and pays the watchers times the step. Nothing else pays, and no corner counts after the meeting's last step.
- A corner earns one star, two with at most a quarter of the meeting's current length to spare, or three with at most a tenth. There are no stars without one.
- It starts with one watcher. Hitting a wall with the other 1, 2, 3 or 4 steps ahead adds 4, 3, 2 or 1, going by the width that the step began with. Nothing else changes the count.
- The edge moves only for a hold or a tap, only inward and by one at a time, and never onto the shape. A hold that moves it spends one of the three adjustments, and any other hold is free.
- A press starts a hold whenever the meeting is running, the button is up, an adjustment is left and the width is over 36. The edge then moves on the next step and at the meeting's pace, waits only for the shape, and stops at 36.
- Each meeting is booked for longer than the one before, and has a quicker edge.
- Taking a step, and working out the forecast, the ending and the rings, can't hang or crash.

Running over (game.stet and promises.stet):

- A call comes just when a sixth of the current length is left, unless the end is final or a corner comes on that step. It's an overrun until there have been as many as the lobby's steps decide, and then a wrap-up.
- The end moves only at an overrun, later by the day's amount, and never once it's final. It's final from the start on Monday, and otherwise from a wrap-up or the day's last overrun. Three stars are earned only once it's final.
- A call changes none of the rules above for the shape, the edge, the watchers and the adjustments.
- The forecast, the map's corner, rings and near misses, and the choice of sound never look at the calls to come. If two rounds differ only in those calls, and are played alike, they stay alike until a call is made.
- That doesn't make the calls a secret, since the lobby's steps decide both them and where the shape starts. On Tuesday and Friday a player can work them out exactly, from the forecast's steps to spare ([REVIEWS.md](REVIEWS.md)).

What's worked out for the pictures, the sounds and the records:

- A corner is marked as too late just when the round isn't won or going to be, and the shape has a corner to come (outlook.stet).
- The rings are listed from left to right, never two on one step, and each with its widths widest first (rings.stet).
- The places for a row of the rings' or the near misses' labels keep their order and never overlap. They stay inside their row if it's wide enough for them all, and none moves if all have room (label_row.stet). That the labels clear the map's other words and the gold diamond is only tested.
- A corner that the map's grid puts on the line ahead is one that the shape would strike at this width (unfolded.stet).
- Recording a result keeps the higher points and the higher stars, and leaves the other days' records alone (records.stet).
- The fanfare is just for a corner, and the groan just for an ending without one. On any other step, a call's sound comes first, then a notch's, and then a near miss's gasp. A notch's sound goes by the stars that its width would earn as the end stands (cues.stet).
- A call is announced for 48 steps, and a near miss for 30 unless another comes. Both stop when the round ends (game.stet and draw/frame.stet).
- The right figures go into the window's title, the near miss's callout, the labels of the map's dots and the corridor's "AND N MORE" (draw/). These four claims rest on Stet's experimental model of a page, and don't say that the words can be seen.

## What's only tested

- A whole round on each of the five days, and one with a second adjustment, against figures from a separate model: the ring, the promised points, the result and the saved best.
- The rings' labels, read back from what the built map paints, at 360 by 550, 640 by 330, 1280 by 720 and 639 by 550. In five chosen moments, each has the right words and a line to the ring on the right step. In those and through a round on each day, each is on its backing and inside the map, and clears the other labels, the other words and the gold diamond. At the other sizes, the layout's tests check only that the map has the height that the row needs.
- The near misses' labels, read back in the same way, at four sizes that include the smallest map to have them. On four crowded Fridays and through holds on each day, every dot has its label, which is nearer to it than to any other. Each label is inside the map, and clears the other words and the gold diamond.
- Rounds that wrap up or run over, from Tuesday to Friday: the words, the figures, what screen readers are told, and that Fast-forward stops on the call's step.
- That two tries on Thursday which differ only in their calls have the same page, the same strokes on every canvas and the same notes, frame by frame, until the first call. After it, that the presenter and the map's deadline say the right words on the right steps.
- The page's other figures and words, that it gives no forecast during a hold or a waiting tap, the keys, mouse and touch, interrupted holds, taps and what drops them, late presses, double clicks, losing the focus, pausing and each key during it, fast-forward, slow motion and stalls. After every event in these tests, three `tested claim`s in play.stet check that no hold or waiting tap goes on during a pause or a fast-forward, and that no press is held back outside its half second.
- That a click or a touch just after Start or Resume narrows the window on the steps that the rules give, at either speed and with other presses about.
- That the result outlasts a key, a click or a touch from the round or the second after it, on each button that leaves it, and that a later one works.
- The layout, through a win and a loss on Monday and with Friday's longest words about running over, at about eighty sizes: common ones, the smallest, and those on each side of a change of layout. A Thursday that runs over twice is followed at the common and smallest ones. That's with the fonts of the machine that runs the tests. Where a larger font leaves the panel's words too little room, they scroll.
- The stars and the legend's marks in high contrast, read from pictures of the built page in Chromium's emulation of a light and a dark theme.
- Saving, including from two tabs at once, over unreadable records, and with the storage full. Reading, from generated weeks with any mix of good, missing and damaged days.
- The pictures, by reading back pixels: the map's marks, including the rings, the next call and the gray diamond, its grid, star bands and deadline, the close-up's paths, the shape in its corner, the clock, and the watchers at the table and in the corridor.
- That the map's geometry leaves out no corner, on its line or beside it.
- That every meeting says "never" until it's adjusted, and that three stars can be had in it, however long it runs. Both are tried from every place where it can start.
- Each day's length, pace and overruns.
- That a bounce reaches the speakers, that a better width has a higher notch, which way each tune goes, that each call has its own, and that muting stops the notes. Start and Resume wake audio that the browser has suspended, and the game plays without it.
- That the words of the room and the map stay inside their canvases on a small phone, through one round on each day.

The rest of the artwork, and whether anything covers a word, was only looked at. Nobody has listened to the sounds.

No rule of the game rests on a check at run time. Outside the functions that are proved never to panic, Stet's usual guards on indexes and overflow remain.

## The code

It's all in site/src, apart from the checks on the built site, which are in test/.

| | |
|-|-|
| The rules, with no vars or views | bounce, forecast, orbit, meeting, near_miss, game, outlook, rings, label_row, promises, unfolded, records, cues |
| The state | play, sound |
| The views | app, panel, controls, pictures, week, stars, help |
| The painting of the three canvases | draw/ |

It uses Stet's look, icons, dialog and shortcuts. Space has its own handlers, since shortcuts doesn't hear a key's release. Three other parts were left out. extra/zoomable would let the end of the map leave the view, just when the player has to watch it. Near misses are called out on the screen that's being watched, and not in toasts. The map has a legend in place of tooltips, since the pointer is busy holding the button.
