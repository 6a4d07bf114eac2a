// The names of stories, scenes, choices, testers and playthroughs.
import unicode

const max_name_bytes = 100

pub type Name = Text where 1 <= it.size <= max_name_bytes

// A name has letters of any alphabet, digits, `_`, `-` and `.`, so it's always one word of a line
// and is safe to print. It's normalized, since editors differ on whether "ż" is one character or
// two.
pub fn parse(word: Str) -> Name? {
  name = try Name.of(unicode.nfc(word))
  for c in name.chars {
    if not (unicode.is_letter(c) or c.is_digit() or c is '_' | '-' | '.') { return none }
  }

  name
}

// Stands for any word in a report that's no name. No story has it, since it's no name itself.
pub const unnamed: Name = "(unnamed)"

expect parse(unnamed) is none
expect parse("Żółta_wieża-2.b") == "Żółta_wieża-2.b"
expect parse("wiez\u{307}a") == "wieża"
expect parse("ż".repeat(50)) is not none and parse("ż".repeat(50) + "a") is none
expect parse(each("", "a b", "a=b", "a\u{1b}", "a\u{a0}")) is none
