// Converts pages between Wylie and Tibetan script, and points out doubtful syllables.
