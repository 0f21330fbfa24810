# Short Loops Find Blunders

Chooses the shortest independent loops in a height survey, to corner a bad reading.
