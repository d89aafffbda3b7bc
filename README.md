# symmetry

A Stet package that repeats every mark through a chosen set of mirrors, turns and slides, and stores only the smallest unique patch of the pattern.
