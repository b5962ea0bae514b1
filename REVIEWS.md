# Reviews

## 2027-01-08, at 38e7b0e

Both bugs were seen in the built page, in Chromium. "A phone" is Chromium with an emulated touch
screen. No wrong move, score, starter or route was found.

### Bugs, worst first

**1. Tapping a move while the page thinks can press Rematch, and the finished match is lost.**

- Input: on a phone of 360 by 640, play "A match" against the Express. In leg 2, when it's your move
  and its card says "1 move to go", tap **Level right** four times, 0.3 seconds apart, without
  moving the finger.
- A shorter way there: in one race against a friend on Larch Gully, press `daaaddda`. Add
  `"driver":"express"` to the tab's saved race (session storage, key `race`), and reload. Then tap
  **Level left** in the same way. A mouse does it too, at 1280 by 800, on the button's upper third.
- Right answer: the finish stays until the player chooses to leave it. The page accepts such a run
  of presses from someone who's waiting for their turn (pad.tests), and README.md keeps a finished
  race so that it can be seen, watched and undone.
- What it did: the Express won between the second tap and the third. The fourth, about a third of a
  second after the finish appeared, pressed **Rematch**, which was now under the finger. The page
  showed "Leg 1 of 2" with no points. The result, the scoreboard, the replay and Undo were gone, and
  a reload didn't bring them back.

**2. On a touch screen, the panel covers the Sound button.** This one is small.

- Input: open the page on a phone of 375 by 553, about what a small phone has left inside its
  browser's bars, and start a race. Or, at 360 by 640, start the Summit Cup against the Express and
  turn on **Forecast**. Tap the middle of **Sound**.
- Right answer: the sound is turned on. The button is the only way to do that.
- What it did: nothing. At 375 by 553 the button is wholly behind the panel, in the lobby and in a
  race, and in a race it's hidden at 360 by 560 and 320 by 568 too. At 360 by 640 its lower half is.

### For the owner to decide

- **After you** isn't offered in legs 2, 4 and 6, though TICKET.md asks for it in every leg. In "A
  match" between friends, after `daaadddaaa` and **Next leg**, there's no button and Y does nothing.
  README.md gives the reason, and asks the question.
- A closed tab's match is lost with no question, even if no piece is laid elsewhere. Open two tabs,
  play a cup into leg 2 in one, and close it. A new tab would now take it up. But click **Start the
  race** in the older tab, or just press Y there before a first piece, and it's gone. README.md
  gives this limit for a tab that's "played in".
- On a phone of 360 by 640, **After you** overlaps the top of Blue's card by 9 pixels, and grazes
  the name "The Express". It's still within reach. No test of a phone's layout has a touch screen,
  on which the buttons are taller.

### What was tried, and held

- Twelve drawn Summit Cups between friends, about 5,500 steps with handovers, closed moves, Undo and
  reloads. After each step, the heading, cards, points, open moves and "+2" agreed with a separately
  written model.
- A cup against the Express and a match against each other driver, by the hints, with Undo, a reload
  or **New race** while the page was thinking. Each finish came back in a second tab, and outlasted
  a rematch there.
- Double and triple clicks and taps on a move, a winning move, **After you**, **Next leg**,
  **Rematch**, **New race** and **Start the race**. Held Y, Enter and Space, capitals, and keys with
  Ctrl, Alt or Meta.
- Saves that were older, cut short or impossible, and full storage, which the page reports. A leg of
  2,000 moves, which loaded in under a second. Windows from 300 by 200 to 1280 by 800.
- The gap in the search for routes, in that model and not in the page. In 26 million positions, no
  detour was over 16 moves, against the limit of 24, and no search took over 4,214 steps.

## 2027-01-08, a second review, at 5c5f22d

This one looked where the first didn't: the markers on the board, gestures, the drivers' choices,
the reasons for closed moves, phones held sideways and the browser's settings. It used the built
page in Chromium with no window, and an emulated touch screen for phones.

**No new bug was found.** The code hasn't changed, so the two bugs above are still open.

### For the owner to decide

- **A slow second tap on New race loses a finished match.** On a phone of 360 by 640, **Start the
  race** appears exactly where **New race** was. Finish "A match", and tap **New race** twice, half
  a second apart. A new race starts, and the match's result, replay and Undo are gone. Taps up to
  0.43 seconds apart are safe. README.md allows this, but it's the same loss as in bug 1 above.
- **A right click may leave the board turning with the mouse. This needs a check by hand.** Given a
  right press on the board with no release, the board turns with every move of the mouse, though no
  button is down, until the next click. A browser's menu can take the release in that way. But no
  real menu could be opened here, so the release was left out on purpose. No move is lost.
- **On a phone held sideways, the cup's result can be out of sight.** At 640 by 360, finish the
  Summit Cup. The panel is scrolled past the leg's heading and most of "Match to Red, 44 to 20". At
  844 by 330 both are hidden. The totals show, and the rest can be scrolled to.
- **Large text doesn't fit the panel.** With the browser's font size at 24, in a window of 1280 by
  800, "A friend" is wholly off the lobby's right edge, and the right-hand move buttons are cut off.
  The panel has to be scrolled sideways.

### What was tried, and held

- 35 races and legs against all three drivers, played by the board's markers at 1280 by 800, 360 by
  640 and 844 by 390, some with the board turned and tilted. Of 968 clicks and taps, all but one
  laid the right piece. That one's marker was at the edge of the zoom button, which took the tap.
- In those races, a separately written model agreed with 5,808 descriptions of a move, including
  each "!", dead end and "moves too soon". It also checked 961 replies: no driver walked into a trap
  that it could see or gave up its last route, the Mail took the quickest, and the Express kept
  every forced win.
- README.md's gap, that the Express might never finish a win. In 3,600 legs against a rival that
  kept out of the station, run in a test and not in the page, each driver's legs all ended, within
  164 moves. The Express never took more than 8 of its own moves once it could see a win.
- TICKET.md's seven cases, with the buttons tapped on a phone. Double clicks and taps on a marker.
  Pinches that close to a point, a third finger, a cancelled touch, a drag let go over the panel,
  and huge turns of the wheel.
- Rules left open while the page wins, Undo during a replay, going from leg to leg by keyboard,
  leaving the page and coming Back while it thinks, and closing a tab straight after a move.
- Storage that's blocked, which the page reports once, dark mode, forced colors, reduced motion, and
  over an hour of the lobby's demonstration on a fast clock.
