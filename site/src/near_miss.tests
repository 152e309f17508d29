import ./bounce { heading_out }

// The shape is on one wall, and heading for the other.
expect gap_of(heading_out(0, 19, 30, 20)) == 1
expect gap_of(heading_out(26, 0, 30, 20)) == 4
expect gap_of(heading_out(25, 0, 30, 20)) is none

// It's close to a corner but on no wall, or has already left the other wall, or is in the corner.
expect gap_of(heading_out(29, 19, 30, 20)) is none
expect gap_of(heading_out(0, 1, 30, 20)) is none
expect gap_of(heading_out(0, 0, 3, 3)) is none
