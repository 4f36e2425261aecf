// The names of students, courses and laptops, and of the files that belong to them.

// Each of these names becomes part of a file's name, on a laptop whose disk may be FAT.
pub type Name = Text where is_name(it), "isn't a usable name"

const forbidden = ascii_set("/\\:*?\"<>|")

fn is_name(text: Str) -> Bool {
  not text.is_empty()
    and text == text.trim()
    and not text.starts_with(".")
    and text.find_in(forbidden) is none
    and text.char_list().all(letter => not letter.is_unsafe_to_print())
}

test "a name can't leave its folder or hide itself" {
  expect Name.of(each("L01", "José O'Neil, Jr.", "A-1234 Lee")) is not none
  expect Name.of(each("", "..", ".ann", "a/b", "a\\b", " ann", "ann\n", "a\u{1b}b", "a:b")) is none
}
