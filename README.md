# normalize
Reduces function terms over your own constants, on a lazy machine that can be paused and resumed.
