// Finds the text that an edition has withdrawn.
