// What the spaces and capitals in a typed name mean.
import unicode

// Unicode's own spaces, and the two of no width that come along with pasted text.
pub fn is_space(char: Char) -> Bool { char.is_space() or char is '\u{200b}' | '\u{feff}' }

pub fn trim(typed: Str) -> Str { unicode.trim_where(typed, is_space) }

// The name with one plain space for each run of spaces, and none at either end.
pub fn tidy(typed: Str) -> Text {
  unicode.split_where(typed, is_space).filter(word => word != "").join(" ")
}

expect tidy("\u{a0}Fuel \t\u{200b}pump  FP-4 ") == "Fuel pump FP-4" and tidy(" \u{feff}") == ""

// Two names that have the same key mean the same type.
pub fn key(name: Str) -> Text { unicode.name_key(tidy(name)) }
