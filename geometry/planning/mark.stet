// The places where a plan may start, turn or end.

import ../leg { Fraction }
import ../position { Position }

// A place on or beside a course, and how much of the course comes before it.
pub data Mark { fraction: Fraction, position: Position }
