# Notes

## Rules that must always hold
1. An object is called comfortable for a seat only when nothing is in the way and it's within the
   neck angles.
2. Every seat is counted in exactly one category: ahead, overhead, behind or hidden.
3. Panning across the top of the dome or the compass seam never tears a constellation.
4. Stars are where they'd really be at the chosen place and time, and the sky is never mirrored.
5. Searching for an object puts it in the middle of the chart.
6. Zooming in never takes a star in view away, except that two stars that come to share a cell show
   as the brighter. Fainter stars and names come in as it goes on.
7. A mistake in a file is reported. Every row of a file is loaded, or the file is refused, and stray
   quotes are no exception. No seat, star or obstruction is silently left out.
8. When she quits, a tour that she has changed is in its file or is printed. No save, then or
   earlier, overwrites what someone else has saved.
9. However a constellation's name is accented, capitalized or spaced, she finds all of it, and its
   verdicts are about all of it.
10. Accepting a plan for the tour, usual or one-front, never leaves any stop with fewer comfortable
    seats than it had, however many the other stops would gain.
11. Every count that she's offered, among the best skies or in a plan, is exactly what the panel
    shows when she goes there.
12. A one-front plan that she accepts leaves the tour with no turns, and changes only its fronts.
13. An obstruction that could block any seat's view is never refused for where it is.
14. Removing or moving another stop never changes which stop is current.

## Other rules
- Comfort is judged apart from the four categories, so a reclined seat can have an object overhead
  and comfortable.
- The horizon runs along the dome's rim, and the zenith is the top of the dome.
- Overhead begins at 60° above level, and behind beyond 90° round from where the seat faces.
- A constellation's category is that of the visible star nearest to its middle. With no visible star
  it's hidden, even where a stretch of line shows.
- A constellation's lines are checked against the neck angles to 0.01°, and one that's seen within a
  millimeter or two of an obstruction may count as blocked.
- Times are on the computer's clocks, whichever place is chosen, unless one is typed with a date and
  an offset from -12:00 to +14:00, as in `2027-01-07 21:30+11:00`. A time that the clocks repeat means
  the first. Years run from 1 to 9998.
- What's left out of `--time` is today's date, or 21:00. After `t`, it stays as it was.
- A place is typed in decimal degrees. Degrees and minutes are refused.
- Precession is allowed for. Refraction and the stars' own motions aren't.
- Only the listed obstructions block a view. Other people's heads don't, and nor does anything block
  the projector's own light.
- A seat's eyes have to be inside the dome, or below its opening along its tilted axis, 10 cm clear
  of its edge.
- An obstruction that's exactly at the limit of distance loads. Of several beyond it, the first is
  named. Any length over 10,000 is refused before that, and is named by its place in the file.
- Unknown columns are ignored in the stars and the lines. They're refused in the seats, as unknown
  fields are in the dome and the tour. A refused file or option exits with 2.
- A line break in a quoted CSV cell is an LF or a CR. It's reported ahead of the mistakes in other
  rows, at the line where its row begins, and so is a quote that's never closed.
- A search lists matches of the whole name, first those whose accents are as typed, then names that
  begin with the text, then the rest. Among equals, constellations come first, then brighter stars.
- Any of Unicode's spaces counts as a space in a name, and spacing has no say in a search's order. A
  zero-width space inside a letter that's stored in parts, such as й or a Korean syllable, splits it.
- Seats' names are compared without their capitals, but their accents and inner spaces count.
- `--stars` without `--lines` has no constellations. `--dome` and `--seats` go together.
- What's below the horizon is drawn in gray, except at the widest zoom and from a seat.
- A chart under 30 rows tall has the stars and names of the next wider zoom. The closest has them all.
- The chosen object's mark covers any star in its cell. A name with no room is left out, and no name
  covers more than three cells of a line.
- Panning over the top carries straight on, so the far side is upside down until `u` is pressed.
- Looking straight up or down from a seat, upright is as if she'd faced the way that the seat faces
  and tipped her head. Out of a seat, it's as if she'd faced the front.
- A search zooms in to 90° if the field is wider. The object stays centered as the sky moves, until
  the next pan.
- Where seats share a cell of the seat map, it shows the one that's worst off, and the map says so.
- If the tour can't be saved, for any reason, the screen says so until a save succeeds. It's tried
  again at the next change and at the end, and if that fails too, it's printed with exit code 1.
- A tour's file that another run or an editor has changed is theirs, even if it holds an earlier
  version of her own. The two tours aren't merged. A write that the disk failed may still have
  happened, so that tour counts as her own until the next good save.
- A tour counts as changed for the rest of the run, even if she changes it back. Ctrl-C, a closed
  terminal and a signal such as SIGTERM save it once more, as `q` does. After a signal, the program
  exits by that signal. Without `--tour`, a tour that has no stops isn't printed.
- The gap that the current stop leaves stays between the same stops when others are removed. A move
  leaves as many stops before it as there were, so two that change places across it change sides.
- Until she has added or visited a stop, `n` and `b` both go to the first. With no current stop, as
  in a gap, the tour's list opens on its first row.
- The best skies are an hour of real time apart, as `<` and `>` step, even where the clocks change.
  Going to one centers the object as `c` does, so the zoom stays as it is.
- Darkness goes by the Sun's true center, with no refraction. Outside 1950 to 2050 the same formula
  is used, and may be further off than 0.1°.
- Fronts are compared as directions, to a billionth of a degree, so -90 and 270 make no turn. The
  lower bearing is counted from 0 up to 360. Fronts are shown to the nearest degree.
- A front that a plan changes is saved as a bearing from 0 up to 360. One that it keeps stays as
  it was written.
- Esc in a plan goes back to the tour's list. After Esc or Enter, that list's cursor and the
  current stop are where they were. Enter on a plan that changes nothing saves nothing.
- A one-front plan marks a stop "no front helps" only if it has no comfortable seat at any of the 24
  shared fronts, nor at any of the 24 that the usual plan tries from its own.
- With no stops, `1` does nothing.
