# Reviews

Since these were written, all three bugs of the first have been fixed, and so have bugs 1 and 4 of the second,
and its first gap. The second's bugs 2 and 3 are still open.

## 2027-01-09, of b6b23e6 (after built-in delays)

Tried in Chromium, with a mouse and a finger, in windows from 390 to 1920 pixels wide:

- 120 drawn halls with shared outputs, built-in delays and odd desks. All 15,213 marks that were read from
  the screen, **Without delays** and the sheets agreed with a separate calculation. Every setting was one
  that the desk has, and changing unused speakers and pews changed none.
- Odd numbers, Korean typing, an entry ended by pressing something else, double clicks, two tabs, replacing
  a plan and undoing that, cut, doubled and hand-edited files, a printed PDF, and the largest plan.
- In a test, 900 mixes of wiring and built-in delays in the example. The search did worse than the old
  settings, shifted by hand, only once: 34 marked seats against 32.

No proved rule was broken. Three bugs were seen, each from a fresh example.

### Bugs, worst first

1. **A bad entry is dropped with no reason if the next click closes its field.**
   - Input: click Rear left, type `30 ms` (or `2.55`) as its Built-in delay, and without pressing Enter click
     Rear right in the desk's table. Type the same there, close the details, and choose Print settings.
   - Right: the ticket says that any other entry "is turned down with a reason". The volunteer has to learn
     that the figure wasn't taken.
   - Seen: the reason shows only while the mouse button is down, and then nothing does. Both delays stay 0,
     the rear pair keeps 57.0 ms, and the sheet says "One voice at all 322 seats". That's the very sheet
     that the ticket says gives 132 seats an echo. It's the same after a click on the plan or on Mirror,
     with a finger on a phone, and for `2 ms` as the Delay step followed by a click on a speaker.
2. **The advice blames the other speaker for an echo that a built-in delay causes.**
   - Input: at Dawn prayer, give Front right alone a Built-in delay of 30 ms.
   - Right: it names Front right. README.md's Limits say that in this case "the advice names the speaker".
     Front right is the only one that's late by itself, and both marked seats' own accounts name it.
   - Seen: "Front left is the echo at 2 seats. Try aiming it away from them, or narrowing its spread."
     Front left is late only because the page gave it 26.0 ms. Doing as advised makes things worse: a spread
     of 60° gives 4 seats an echo, and a direction of −10° gives 5. At 60 ms the advice is the same.
3. **In a large window, the click that ends an entry is lost if the entry adds advice.**
   - Input: at 1920 × 1080 or 1920 × 950, at Dawn prayer, click Front left, type `30` as its Built-in delay,
     and click Can be delayed, which is beside it.
   - Right: the box is cleared, as it is at 1400 × 900, or after Enter.
   - Seen: the 30 is saved, the details jump down 69 pixels in mid-click, and the box stays ticked. Mirror
     is missed in the same way, and adds no twin. Other fields do it too: on Sunday, type `60` as Rear left's
     Loudness at 1 m, and click Mirror.

### Gaps, for the owner to decide

- **The search misses a cure for one late speaker.** In bug 2's plan it leaves 2 seats with an echo. With no
  desk delays, Front left at −4.5 dB and Front right at −24.5 dB, the page's own rules clear all 70.
- **The others can be made to wait a long time, and nothing says so.** With the rear pair at 100 ms, the
  front pair goes from 10.0 to 53.0 ms, and Sunday is all clear with no advice. At pew 1A, seat 7, it then
  comes 57 ms after the preacher's own voice, which is only 0.7 dB too faint to make that an echo.
- **A built-in delay can change the levels.** With either front speaker at 30 ms, dawn's pair goes from −8.5
  to −4.0 dB, which drowns the preacher's voice at most seats. The page doesn't say why.
- **Few seats can be slower than README.md's largest plan.** Take 16 speakers, with the front two on one output
  and 60 ms late, and just 36 seats in use. A change took 2 s with a Longest delay of 200 ms, 4 s with
  500 ms, and 8 s with 1000 ms.
- **Only README.md warns about ceiling speakers.** Moving a speaker 10 cm past the chair below it took that
  chair from clear to too quiet, and the speaker from −8.5 to +0.5 dB.

## 2027-01-09, of b7d10f4 (a second look, at what the first left out)

The code is the same as above, so those bugs and gaps still stand. Tried in Chromium, with a mouse and with
one and two fingers, in windows from 360 to 1920 pixels wide:

- Sweeps, drags and pinches, followed move by move. Turned pews, pews by a wall, and new halls, wide and small.
- The example with speakers that can't be delayed, and across the ranges of the desk, the echo rule, the
  wanted loudness and the preacher's voice.
- These were sound: Undo and Print by their keys, Undo with a Korean layout, an entry ended by a service's tab,
  Output names that begin alike, eight services, printing in dark mode, a file with a byte order mark, and
  replacing the plan during a clap. So were the timing and the sides of the audible clap, rendered to
  samples at one seat.

No proved rule was seen to break. Four bugs were seen, each from a fresh example. All four save something
other than what the hand did. They show on the plan, and Undo takes them back.

### Bugs, worst first

1. **The plan moves under the pointer during a sweep or a drag, and the wrong thing is saved.**
   - Input: at 1400 × 900, press Choose pews. Drag from the middle of pew 1A to the middle of 23B, move one
     pixel more, and let go.
   - Right: all 46 pews are emptied, as they are in a window 800 pixels wide. Emptying the hall and then
     filling the front rows is a natural way to set up a dawn service.
   - Seen: once the last pew empties, the seat's panel goes and the plan jumps 98 pixels. At each further move
     it jumps back or forth, and the seats in use go 0, 161, 0, 161. Letting go saves whichever came last,
     here with all of block B still in use. It flickers at 1920 × 950 and 1366 × 650 too, with a finger at
     1180 × 820, and over dawn's five rows.
   - Filling does it too. At 1920 × 950, empty dawn's ten pews, and drag from 1A to where 5B was when you
     pressed. The plan shrinks at the press, and only rows 1 to 3 are filled.
   - So does a drag. At 1024 × 768, drag Front left 2.6 m toward the back and 0.8 m toward the middle. The plan
     shifts on the way, and the speaker is saved 2.16 m from the left wall. At 1280 × 650 it's rightly 2.96.
2. **A sweep over turned pews takes in ones that it never reached.**
   - Input: turn pews 1A to 8A to −30°. Press Choose pews, and drag from the middle of 1A to the middle of 3A.
   - Right: 1A, 2A and 3A are emptied. The toolbar says to "drag across" the pews that are meant.
   - Seen: 4A is emptied too. A click on 4A that slips 6 pixels along it, and never leaves it, empties 3A,
     4A and 5A. With five 8-seat pews at 45°, a meter apart, such a click on the middle one empties all five.
     Seats that people will sit in then have no say in the settings, and no marks.
3. **On a phone, a pinch over the pews changes the plan, and doesn't zoom.**
   - Input: at 390 × 844, put two fingers down together on pews 10A and 13B, and spread them by 50 pixels each.
   - Right: the plan zooms, as it does when both fingers land on bare floor. Pews are about 7 pixels deep
     there, so they're just what one zooms in on.
   - Seen: nothing zooms. Pew 10A is moved over 4 m onto other pews, that's saved, and three speakers' levels
     change. With Choose pews, the same pinch empties 6A to 10A.
4. **Sliding Turned away and back moves a pew that's beside a wall.**
   - Input: a 7-seat pew at 90°, 3.5 m from the front wall and 0.5 m from the left one, as a choir's might be.
     Slide Turned to 0° and back to 90° without letting go.
   - Right: nothing changes, since the slide ended where it began, and the pew fits there.
   - Seen: it's saved 1.93 m from the left wall.

### Gaps, for the owner to decide

- **The search gives up every delay when the rear pair can't take any.** Clear Can be delayed for both. All
  six speakers get 0.0 ms, 8 seats echo and 4 are too loud, and the page says "Delays don't bring that number
  down." The advice first blames Middle left, and narrowing that to 70° makes it 12 echoes. Switching the rear
  pair off clears all 322 seats, which the advice doesn't suggest. By a separate calculation, so does leaving
  it on at −40 dB, with the front pair at 10.0 ms and −1.5 dB, and the middle pair at 34.5 ms and +2.0 dB.
- **One speaker that can't be delayed silences its twin.** With Rear left alone, both rear speakers go to
  −19.0 dB. Every seat is clear, but the advice says that each "could be switched off", and not why.
- **A pew that's added for Sunday changes dawn's sheet.** README.md says that it starts out in use at every
  service, but the page doesn't. One Add pew, at the very back, takes dawn's pair from −8.5 to −4.0 dB.
- **Add pew can put one pew on another.** After a 7-seat pew that's turned to 90°, the new one covers three
  quarters of it. In the example, the sixth to ninth presses all land on one spot, look like one pew, and
  count as 28 seats.
- **Delete can remove a piece other than the one with the focus.** Click Rear left, press Tab to reach Rear
  right, and press Delete: Rear left goes. Clicking a seat to see what it hears selects its pew, so a later
  Delete removes that pew from every service, even with the focus on a service's tab. There's no notice.
- **A wide hall's sheet names pews that can't be found on it.** In a new hall of 22 × 32 m with four 12-seat
  pews to a row, 43 seats are marked. With print styles at A4's width, the pews' names are about 2 points high.
