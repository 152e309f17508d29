# Reviews

## 2027-01-08, at ed25ca6

Everything was tried on the built site, in Chromium.

- Sixty random rounds over the five days, with holds, taps and pauses, against a separate model that takes a step at a time. The forecast, the rings and their labels, the gold diamond, the figures, the result and the saved bests all agreed. That model also gives the rings of the ticket's seven cases.
- Friday's lobby, forecasts, calls and result at about 300 screen sizes as a phone, and 300 more with scroll bars. Nothing was cut off, overlapped or moved.
- Keys, mouse and touch in real time: double clicks, a release outside the button, a hold through a pause, the rules, a rotation or the round's end, and keys with nothing focused.
- Storage that's full, blocked or unreadable, two tabs, larger fonts, and a processor four times slower.

### Bugs

**1. Just after Resume, a mouse or finger that follows a ring can get a different corner.**

- Input: Thursday, with no steps in the lobby. Pause on step 33, where the only ring is "85", on step 1,004. Click Resume. On step 39, a quarter of a second later, hold the big button with the mouse or a finger. The ring is still there as the button goes down. Let go when the panel shows "Width 85".
- Right answer: the corner comes on step 1,004. The ticket and README.md say that a ring marks the corner "for a player who presses now", and README.md says that a press in that half second counts if it outlasts it, as this one does. The same mouse press without the pause gets step 1,004, and so does Space just after Resume.
- What it did: the panel reached 85 about eight steps later than without the pause, and the corner was on step 1,809, which is too late. The adjustment was spent, and the edge can't go back.
- Pausing to study the rings and then pressing at once is a natural way to play. In my model of untouched rounds, 7 to 16 rings in 100 give a different corner, or none, for a press that's eight steps late.

**2. Letting go of the left mouse button doesn't lock the width while the right one is down.** This is minor.

- Input: on Monday, hold the big button with the left mouse button. At width 65, press the right button too, and then let go of the left.
- Right answer: the width locks at 65, with a forecast. Releasing locks the width, and the right button can't hold by itself.
- What it did: the edge went on sliding, and was at 62 two seconds later. It locked only when the right button came up.

### For the owner to decide

- **On Tuesday and Friday, the forecast tells exactly how often the meeting will run over.** The ticket accepts that a memorized starting place can hint at this, but here there's no place to memorize. Before the first call, divide the N of any "It lands with N steps to spare" by four. A remainder of 3 means no overrun. On Tuesday any other means one. On Friday 0 means one, and 1 or 2 means two. Friday lobbies of 40, 41 and 42 steps showed 1,275, 1,276 and 1,277 to spare, and have 0, 1 and 2 overruns. README.md says that no figure depends on which call it will be. Is this hint acceptable too?
- **A larger default font breaks the promise that everything is in view.** With the browser's font at 20 pixels in place of 16, Friday's lobby has its words and figures off the screen at 640 by 330. At 360 by 550, its words and the Mute and rules buttons are at least partly off. 1280 by 720 is fine, even at 24. README.md says only that the panel's words may scroll. Should the promise cover larger fonts?
- **Two tabs that save in the same instant lose one result,** with no warning, as README.md says. It happened each time that I forced it, and not with the wins a tenth of a second apart. One player shouldn't meet it, since a tab without the focus pauses.
- **One unreadable record drops every day's best,** with no warning. With Tuesday's stars edited to 7, Friday's good record was gone after the next win, though the old text is kept under "records.unread". I found no way for the game itself to write such a record.

## 2027-01-08, a second review, at 99b863a

This one looked where the first didn't. Everything was tried on the built site, in Chromium, with touch and high contrast emulated.

- The ticket's seven cases, played on the page itself. The rings, the gold diamond, the forecasts and the points were as it says.
- Friday after two overruns, with two rings only 36 steps apart, at about 250 screen sizes up to 5120 by 1440. The rings' labels were whole and clear at all of them.
- Presses of several lengths around the result's first second, by mouse, finger and Space.
- The rules dialog: P and M while it's open, and a click or a touch outside it, over a day's button. The round stayed paused, and wasn't lost.
- Three thousand random presses, releases, keys and waits, with no error, no stuck hold and no round running behind the rules.
- Leaving the page during a hold and coming Back, thirteen rounds in a row while watching the memory, Caps Lock, a Russian keyboard, high contrast and smaller fonts.

### Bugs

**1. A late press with the mouse or a finger dismisses the result, if it's let go after the result's first second.**

- Input: on Monday, tap once just after Start, and wait for the corner, which pays 3,883 points. A fifth of a second after it, press where the big button was, and hold for a second, as if to narrow the window. An ordinary click does it too, if it goes down at 0.85 seconds and up at 1.1.
- Right answer: the result stays. README.md says "For a second after a round ends, Space and the result's buttons do nothing, so that a late press can't dismiss it", and the button was disabled when it was pressed. Space, held in just the same way, leaves the result up.
- What it did: on the release, the page went to Tuesday's lobby. After a lost round it went back to Monday's. The result can't be brought back, though a win's best is saved.
- A press in this game is usually a hold, so this is how a late one is likely to look.

**2. With high contrast on, one star or none is shown as three.**

- Input: with nothing saved, turn on forced colors, as a Windows contrast theme does. I used Chromium's emulation of `forced-colors: active`. On Monday, tap once just after Start, for a corner with 367 steps to spare.
- Right answer: the forecast shows one star of three, and the other days show none, as they do without high contrast and as screen readers are told.
- What it did: the forecast showed three identical white stars, and so did Tuesday to Friday, which had never been played. So an early corner looks like the best one. The legend's "corner" and "too late" diamonds were both white too.

**3. The near misses' labels are printed over each other.** This is minor.

- Input: at 1024 by 768, Friday, after a lobby of two steps. Hold from step 24 to step 370, for a width of 44, and look at the map after the second overrun.
- Right answer: the labels are apart. README.md says "Nothing overlaps" on any screen that it promises.
- What it did: in all six pairs of "+4" and "+2", the second plus sign was on top of the 4. At 1280 by 720 they only touch.

The first review's bug 1 is worse with Fast-forward on. The round goes on at five times the speed while the press is held back, so a press just after Resume began its hold 45 steps late, against 9 at the usual speed.

### For the owner to decide

- **A smaller default font puts the rings' labels over the map's stars.** With the browser's font at 12 or 13 pixels, the ticket's case 5 has "70" and "69" over the two and three stars, at 360 by 550 and 640 by 330. The labels can still be read. It's fine at 14 pixels, and at 1280 by 720. This goes with the first review's question about larger fonts: should the promises hold for any font size but 16?
- **P doesn't pause when the keyboard is set to Russian,** where that key types "з". The Pause button is still there. Should the shortcuts go by the key's place when its letter isn't Latin?
