// The names of guests, rooms, meal plans, offers and taxes, which label the lines of a quote.
import unicode

// The name has a character that isn't white space, a control character or default ignorable.
pub spec fn can_be_seen(name: Str) -> Bool {
  any code in utf8_chars(name) {
    not (is_blank_char(code)
      or code <= 0x1f
      or 0x7f <= code <= 0x9f
      or unicode.is_default_ignorable_spec(code))
  }
}
