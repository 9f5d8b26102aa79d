# Notes

## Open questions about the spec
- **Is "comfortable" one of the categories?** Taken as no. The four categories say where the object
  is, and comfort is judged apart from them, so a reclined seat can have it overhead and comfortable.
- **Does the sky tilt with the dome?** Taken as yes: the horizon runs along the rim, and the zenith
  is the top of the dome. A theater that keeps its horizon level would need another setting.
- **Where does overhead begin?** Taken as 60° above level, and behind as more than 90° round from
  where the seat faces.
- **Can a constellation be comfortable?** Only if all of its stars are. It's hidden only if all are.

## Rules that must always hold
1. An object is called comfortable for a seat only when nothing is in the way and it's within the
   neck angles.
2. Every seat is counted in exactly one category: ahead, overhead, behind or hidden.
3. Panning across the top of the dome or the compass seam never tears a constellation.
4. Stars are where they'd really be at the chosen place and time, and the sky is never mirrored.
5. Searching for an object puts it in the middle of the chart.
6. Zooming in never takes a star in view away, and fainter stars and names come in as it goes on.
7. A mistake in a file is reported. No seat, star or obstruction is silently left out.
