# Reviews

## 2027-01-07, at d334e34
**No bug found.** Everything was tried through the built program, on a terminal.

### What was tried
- Both plans for 120 random theaters and tours, with fronts such as -90, 22.5 and 360, against a
  separate model of the sky, the room and the ranking. The counts and the saved files agreed, but for
  one seat whose view passed within a millimeter of an obstruction, which NOTES.md allows.
- The ticket's first case, a tour of 38 stops at 80 by 24, planning twice, and removing every stop.
- Panning over the top and across north, the view from a seat, and an object below the horizon.
- 12,000 random keys, on screens from 1 by 1 to 200 by 60. Nothing panicked.
- Files with byte order marks, bare CRs, stray quotes, doubled columns and fields, control characters
  and wide letters, and files that were empty, cut short or pasted in twice.
- The tour's file through links, in a missing folder, open in two runs, and replaced under an open
  plan. Signals with an unsaved tour.
- Odd times and places, clock changes, and both ends of the calendar.
- A million stars, 500 seats, 504 obstructions and 38 stops, with the neck angles wide open. A search
  took 1.6 s, and each plan under 6 s.

### For the owner to decide
These break no written rule, but could hurt a presenter. They use the sample at 2027-01-07 21:00 UTC
and front 180, unless they say otherwise.

1. **Should one stop be able to veto a one-front plan?** This is the open question in NOTES.md. For
   Andromeda, Sirius, Gemini, Cancer and Canis Minor, `1` says "Nothing would change", with a sum of
   146. Front 120 gives 329, but takes Andromeda from 20 to 0, and the screen doesn't say that it was
   passed over. For Orion and Polaris, `1` offers 150. Accept the usual plan instead, and from then on
   no one front will do, so that tour can't be replanned for small children.
2. **Should an obstruction block the projector's light?** From the dome's center, where the star ball
   is, Sirius is behind the speaker tower, so a star ball couldn't put it on the dome. The panel calls
   36 seats comfortable.
3. **Should other people's heads block a view?** With a tilt of 30, no obstructions and front 135, a
   seat at 0, 0, 0 has Sirius comfortable, though it looks within about 10 cm of the eyes at
   0, 0.9, -0.24.
4. **Should a change to the tour be undoable?** `x`, or Enter on a plan, rewrites the file at once.
   Nothing brings back the stop or the old fronts.
5. **Should the tour's list and its plans show dates and places?** After a stop at 21:00, `t` with
   `1:00` goes back 20 hours, and the next stop's row says only 01:00. A stop in July looks the same.
6. **Should quitting check that the tour is still in its file?** Add a stop, delete or replace the
   file from outside, and quit. It exits with 0 and prints nothing, so her version is gone. Without
   `--tour`, closing the terminal loses the tour too.
7. **Should a star list with no `name` column get a warning?** With `id,proper,ra,dec,mag`, it loads
   without its names, and a search for Sirius finds nothing.
8. **Should a span of time be refused when it could be an offset?** `2027-01-07 23:00-01:00` is taken
   for 23:00 at an hour behind UTC, and the chart goes to 00:00 on the 8th.

## 2027-01-07, second review, at 10dc0c5
**Two small bugs found.** This looked where the first review didn't, through the built program on a
terminal. Examples use the sample at 2027-01-07 21:00 UTC and front 180, unless they say otherwise.

### Bugs
1. **The view from a seat that lies flat ignores which way it faces.**
   - Input: the dome `{"radius": 3, "tilt": 0, "place": {"latitude": 40, "longitude": 0}, "neck":
     {"turn": 60, "up": 45, "down": 45}}`, and one seat at 0, 0, 0 with `facing` 180 and `recline` 90,
     as for a child on the floor of a portable dome. Press `v` and `-`.
   - Right answer: S at the top of the chart, since her feet point north and her head south. That's
     what `recline` 89 and 89.9 show.
   - What it did: N is at the top, so the view is upside down, and `u` leaves it so. With `facing` 90
     or -90 it's a quarter turn out. Only `facing` 0 is right.
2. **A Greek iota subscript isn't ignored, so a constellation is judged by half of its lines.**
   - Input: `--lines` with the rows `Λαγῳός,alf-Ori bet-Ori` and `Λαγωος,bet-Ori alf-Car`. Search for
     `Λαγῳός`.
   - Right answer: one constellation with no comfortable seat, since Canopus is down, as it is for
     `Λαγωός`. NOTES.md says that U+0300 to U+036F are ignored, this mark is U+0345, and rule 9 applies.
   - What it did: there are two constellations, and 80 seats are called comfortable. With the first
     row alone, a search for `λαγωος` finds nothing. `ΛΑΓΩΙΟΣ`, the name in capitals, does find it, so
     the rules for capitals and for accents pull apart here, and it may be NOTES.md that has to give.

### What else was tried
- 60 random sessions of searches, seats, tour edits and plans, typed a key at a time and all at once.
  The screens and the saved tours agreed, and Ctrl-L changed no text.
- Terminals with 16, 256 and all colors, and NO_COLOR. Fourteen settings of TZ, with summer time in 2040.
- Unknown fields at each depth of the dome and the tour, null and NaN, and tours edited by hand, with
  offsets, a leap second, a byte order mark or CRLF. Each was refused, or read and saved rightly.
- 28 pairs of spellings in nine scripts, CSV rows with too few or too many cells, and 50 typed times
  and places.
- Lines along the rim, round the whole sky, of no length and of nearly 180°, at both poles and the
  equator, with tilts of 0, 20 and 90. Nothing panicked.
- A round theater of 436 seats that face inward, and a tour of 2,000 stops, whose plan took 5 s.

### For the owner to decide
These follow on from the eight above, which are still open.

9. **Should editing the tour lose her place in it?** At stop 3 of 5, remove stop 5 with `x`, press Esc,
   and then `n`. It goes to stop 1, and not to stop 4.
10. **Should an obstruction that's far outside the dome be refused, as a seat is?** With the speaker
    tower's position typed in centimeters (-360, 440, -160), the file loads with no warning, and Sirius
    goes from 36 comfortable seats to 70.
11. **Should the neck angles show without full color?** With TERM=xterm-256color and no COLORTERM, as
    is common over ssh, the sky, the ground and the tinted sky are three neighboring dark grays (233,
    234 and 235). With NO_COLOR nothing marks the tint.
12. **Should spaces inside a name count?** Rows named `Ursa Major` with one space and with two make two
    constellations, with no warning, and each is judged alone. So does a zero-width space at the end.
13. **Should names that differ only in their accents ever be kept apart?** Rule 9 makes one
    constellation of the Chinese mansions Wěi, in Scorpius, and Wèi, in Aries, with no warning.
14. **Do very detailed figures matter?** With an outline of 2,000 points chosen, 436 seats and 30
    obstructions, every key takes nearly half a second, even a pan. Thirty pans took 14 s, and `f` 16 s.

## 2027-01-07, the owner's answers
The second review's first bug, and questions 6, 9, 10 and 12, have been mended. Its second bug and the
other questions stay as built.
