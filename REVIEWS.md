# Reviews

## 2027-01-07, at d334e34
**No bug found.** Everything was tried through the built program, on a terminal.

### What was tried
- Both plans for 120 random theaters and tours, with fronts such as -90, 22.5 and 360, against a
  separate model of the sky, the room and the ranking. The counts and the saved files agreed, but for
  one seat whose view passed within a millimeter of an obstruction, which NOTES.md allows.
- The ticket's first case, a tour of 38 stops at 80 by 24, planning twice, and removing every stop.
- Panning over the top and across north, the view from a seat, and an object below the horizon.
- 12,000 random keys, on screens from 1 by 1 to 200 by 60. Nothing panicked.
- Files with byte order marks, bare CRs, stray quotes, doubled columns and fields, control characters
  and wide letters, and files that were empty, cut short or pasted in twice.
- The tour's file through links, in a missing folder, open in two runs, and replaced under an open
  plan. Signals with an unsaved tour.
- Odd times and places, clock changes, and both ends of the calendar.
- A million stars, 500 seats, 504 obstructions and 38 stops, with the neck angles wide open. A search
  took 1.6 s, and each plan under 6 s.

### For the owner to decide
These break no written rule, but could hurt a presenter. They use the sample at 2027-01-07 21:00 UTC
and front 180, unless they say otherwise.

1. **Should one stop be able to veto a one-front plan?** This is the open question in NOTES.md. For
   Andromeda, Sirius, Gemini, Cancer and Canis Minor, `1` says "Nothing would change", with a sum of
   146. Front 120 gives 329, but takes Andromeda from 20 to 0, and the screen doesn't say that it was
   passed over. For Orion and Polaris, `1` offers 150. Accept the usual plan instead, and from then on
   no one front will do, so that tour can't be replanned for small children.
2. **Should an obstruction block the projector's light?** From the dome's center, where the star ball
   is, Sirius is behind the speaker tower, so a star ball couldn't put it on the dome. The panel calls
   36 seats comfortable.
3. **Should other people's heads block a view?** With a tilt of 30, no obstructions and front 135, a
   seat at 0, 0, 0 has Sirius comfortable, though it looks within about 10 cm of the eyes at
   0, 0.9, -0.24.
4. **Should a change to the tour be undoable?** `x`, or Enter on a plan, rewrites the file at once.
   Nothing brings back the stop or the old fronts.
5. **Should the tour's list and its plans show dates and places?** After a stop at 21:00, `t` with
   `1:00` goes back 20 hours, and the next stop's row says only 01:00. A stop in July looks the same.
6. **Should quitting check that the tour is still in its file?** Add a stop, delete or replace the
   file from outside, and quit. It exits with 0 and prints nothing, so her version is gone. Without
   `--tour`, closing the terminal loses the tour too.
7. **Should a star list with no `name` column get a warning?** With `id,proper,ra,dec,mag`, it loads
   without its names, and a search for Sirius finds nothing.
8. **Should a span of time be refused when it could be an offset?** `2027-01-07 23:00-01:00` is taken
   for 23:00 at an hour behind UTC, and the chart goes to 00:00 on the 8th.
