# meander
One path through every cell of a rectangle, or of a mask made of two-by-two blocks.
