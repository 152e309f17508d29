# Reviews

## 2027-01-08, at ed25ca6

Everything was tried on the built site, in Chromium.

- Sixty random rounds over the five days, with holds, taps and pauses, against a separate model that takes a step at a time. The forecast, the rings and their labels, the gold diamond, the figures, the result and the saved bests all agreed. That model also gives the rings of the ticket's seven cases.
- Friday's lobby, forecasts, calls and result at about 300 screen sizes as a phone, and 300 more with scroll bars. Nothing was cut off, overlapped or moved.
- Keys, mouse and touch in real time: double clicks, a release outside the button, a hold through a pause, the rules, a rotation or the round's end, and keys with nothing focused.
- Storage that's full, blocked or unreadable, two tabs, larger fonts, and a processor four times slower.

### Bugs

**1. Just after Resume, a mouse or finger that follows a ring can get a different corner.**

- Input: Thursday, with no steps in the lobby. Pause on step 33, where the only ring is "85", on step 1,004. Click Resume. On step 39, a quarter of a second later, hold the big button with the mouse or a finger. The ring is still there as the button goes down. Let go when the panel shows "Width 85".
- Right answer: the corner comes on step 1,004. The ticket and README.md say that a ring marks the corner "for a player who presses now", and README.md says that a press in that half second counts if it outlasts it, as this one does. The same mouse press without the pause gets step 1,004, and so does Space just after Resume.
- What it did: the panel reached 85 about eight steps later than without the pause, and the corner was on step 1,809, which is too late. The adjustment was spent, and the edge can't go back.
- Pausing to study the rings and then pressing at once is a natural way to play. In my model of untouched rounds, 7 to 16 rings in 100 give a different corner, or none, for a press that's eight steps late.

**2. Letting go of the left mouse button doesn't lock the width while the right one is down.** This is minor.

- Input: on Monday, hold the big button with the left mouse button. At width 65, press the right button too, and then let go of the left.
- Right answer: the width locks at 65, with a forecast. Releasing locks the width, and the right button can't hold by itself.
- What it did: the edge went on sliding, and was at 62 two seconds later. It locked only when the right button came up.

### For the owner to decide

- **On Tuesday and Friday, the forecast tells exactly how often the meeting will run over.** The ticket accepts that a memorized starting place can hint at this, but here there's no place to memorize. Before the first call, divide the N of any "It lands with N steps to spare" by four. A remainder of 3 means no overrun. On Tuesday any other means one. On Friday 0 means one, and 1 or 2 means two. Friday lobbies of 40, 41 and 42 steps showed 1,275, 1,276 and 1,277 to spare, and have 0, 1 and 2 overruns. README.md says that no figure depends on which call it will be. Is this hint acceptable too?
- **A larger default font breaks the promise that everything is in view.** With the browser's font at 20 pixels in place of 16, Friday's lobby has its words and figures off the screen at 640 by 330. At 360 by 550, its words and the Mute and rules buttons are at least partly off. 1280 by 720 is fine, even at 24. README.md says only that the panel's words may scroll. Should the promise cover larger fonts?
- **Two tabs that save in the same instant lose one result,** with no warning, as README.md says. It happened each time that I forced it, and not with the wins a tenth of a second apart. One player shouldn't meet it, since a tab without the focus pauses.
- **One unreadable record drops every day's best,** with no warning. With Tuesday's stars edited to 7, Friday's good record was gone after the next win, though the old text is kept under "records.unread". I found no way for the game itself to write such a record.
