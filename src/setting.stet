// Which sky is on the dome.
import ./sky { Place }
import ./theater { Bearing }

// `front` is the compass direction that's at the front of the dome.
pub data Setting { place: Place, time: Moment, front: Bearing }
