# fixed
32-bit fixed-point numbers for games on machines with no floating point.
