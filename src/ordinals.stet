// The endings that make digits an ordinal, as in 3rd and 1er. They're in lower case, without
// accents.
pub const english_endings = "st nd rd th"
pub const french_endings = "e es er ers re res ere eme ieme nd nde"
