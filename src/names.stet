// What cars, options, stations and suppliers are called.

// An order number or a VIN.
pub type CarId = Text where is_word(it), "must be 1 to 40 letters, digits, hyphens or underscores"

// Names have one spelling, so that a "Sunroof" can't slip past a limit on "sunroof".
pub type Name = Text
  where is_word(it) and it == it.lower_ascii(),
    "must be 1 to 40 lower-case letters, digits, hyphens or underscores"

fn is_word(text: Str) -> Bool {
  1 <= text.size <= 40 and text.bytes.all(c => c is 'a'..='z' | 'A'..='Z' | '0'..='9' | '-' | '_')
}

expect CarId.of("WVW-001") is not none and CarId.of("") is none and CarId.of("a b") is none
expect Name.of("sunroof") is not none and Name.of("Sunroof") is none
