# Reviews

## 2027-01-09, of b6b23e6 (after built-in delays)

Tried in Chromium, with a mouse and a finger, in windows from 390 to 1920 pixels wide:

- 120 drawn halls with shared outputs, built-in delays and odd desks. All 15,213 marks that were read from
  the screen, **Without delays** and the sheets agreed with a separate calculation. Every setting was one
  that the desk has, and changing unused speakers and pews changed none.
- Odd numbers, Korean typing, an entry ended by pressing something else, double clicks, two tabs, replacing
  a plan and undoing that, cut, doubled and hand-edited files, a printed PDF, and the largest plan.
- In a test, 900 mixes of wiring and built-in delays in the example. The search did worse than the old
  settings, shifted by hand, only once: 34 marked seats against 32.

No proved rule was broken. Three bugs were seen, each from a fresh example.

### Bugs, worst first

1. **A bad entry is dropped with no reason if the next click closes its field.**
   - Input: click Rear left, type `30 ms` (or `2.55`) as its Built-in delay, and without pressing Enter click
     Rear right in the desk's table. Type the same there, close the details, and choose Print settings.
   - Right: the ticket says that any other entry "is turned down with a reason". The volunteer has to learn
     that the figure wasn't taken.
   - Seen: the reason shows only while the mouse button is down, and then nothing does. Both delays stay 0,
     the rear pair keeps 57.0 ms, and the sheet says "One voice at all 322 seats". That's the very sheet
     that the ticket says gives 132 seats an echo. It's the same after a click on the plan or on Mirror,
     with a finger on a phone, and for `2 ms` as the Delay step followed by a click on a speaker.
2. **The advice blames the other speaker for an echo that a built-in delay causes.**
   - Input: at Dawn prayer, give Front right alone a Built-in delay of 30 ms.
   - Right: it names Front right. README.md's Limits say that in this case "the advice names the speaker".
     Front right is the only one that's late by itself, and both marked seats' own accounts name it.
   - Seen: "Front left is the echo at 2 seats. Try aiming it away from them, or narrowing its spread."
     Front left is late only because the page gave it 26.0 ms. Doing as advised makes things worse: a spread
     of 60° gives 4 seats an echo, and a direction of −10° gives 5. At 60 ms the advice is the same.
3. **In a large window, the click that ends an entry is lost if the entry adds advice.**
   - Input: at 1920 × 1080 or 1920 × 950, at Dawn prayer, click Front left, type `30` as its Built-in delay,
     and click Can be delayed, which is beside it.
   - Right: the box is cleared, as it is at 1400 × 900, or after Enter.
   - Seen: the 30 is saved, the details jump down 69 pixels in mid-click, and the box stays ticked. Mirror
     is missed in the same way, and adds no twin. Other fields do it too: on Sunday, type `60` as Rear left's
     Loudness at 1 m, and click Mirror.

### Gaps, for the owner to decide

- **The search misses a cure for one late speaker.** In bug 2's plan it leaves 2 seats with an echo. With no
  desk delays, Front left at −4.5 dB and Front right at −24.5 dB, the page's own rules clear all 70.
- **The others can be made to wait a long time, and nothing says so.** With the rear pair at 100 ms, the
  front pair goes from 10.0 to 53.0 ms, and Sunday is all clear with no advice. At pew 1A, seat 7, it then
  comes 57 ms after the preacher's own voice, which is only 0.7 dB too faint to make that an echo.
- **A built-in delay can change the levels.** With either front speaker at 30 ms, dawn's pair goes from −8.5
  to −4.0 dB, which drowns the preacher's voice at most seats. The page doesn't say why.
- **Few seats can be slower than README.md's largest plan.** Take 16 speakers, with the front two on one output
  and 60 ms late, and just 36 seats in use. A change took 2 s with a Longest delay of 200 ms, 4 s with
  500 ms, and 8 s with 1000 ms.
- **Only README.md warns about ceiling speakers.** Moving a speaker 10 cm past the chair below it took that
  chair from clear to too quiet, and the speaker from −8.5 to +0.5 dB.
