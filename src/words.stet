// A word is a run of letters and digits, in any script.
import unicode

pub fn is_in_word(char: Char) -> Bool { unicode.is_letter(char) or unicode.is_digit(char) }

pub fn ends_in_word(text: Str) -> Bool {
  var rest = text
  rest.next_back() is some(char) and is_in_word(char)
}

pub fn begins_with_word(text: Str) -> Bool {
  var rest = text
  rest.next_char() is some(char) and is_in_word(char)
}
