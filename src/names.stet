// The names of guests, rooms, meal plans, offers and taxes, which label the lines of a quote.
import unicode

// Str.is_blank knows only white space, but a field that looks empty may hold a pasted mark too.
pub fn is_blank(name: Str) -> Bool {
  claim result == not can_be_seen(name)

  spec chars = name.char_list()
  prove every at, c in chars { utf8_chars(name)[at] == Int(c) }
  name.chars.all(c => c.is_space() or is_control(c) or unicode.is_default_ignorable(c))
}

fn is_control(c: Char) -> Bool { c is '\u{0}'..='\u{1f}' | '\u{7f}'..='\u{9f}' }

// The name has a character that isn't white space, a control character or default ignorable.
pub spec fn can_be_seen(name: Str) -> Bool {
  any code in utf8_chars(name) {
    not (is_blank_char(code)
      or code <= 0x1f
      or 0x7f <= code <= 0x9f
      or unicode.is_default_ignorable_spec(code))
  }
}
