// The names and texts that editors give to things.

const name_bytes = ascii_set_where(c => c is 'a'..='z' | '0'..='9' | '.' | '_' | '-')

// Names are in lower case, so that "Blink" and "blink" can't pass for two engines.
pub type Name = Text
  where is_name(it),
    "must be 1 to 64 of a-z, 0-9, '.', '_' and '-', and begin with a letter or a digit"

fn is_name(text: Str) -> Bool {
  first = text.get(0) else return false
  (first.is_letter() or first.is_digit())
    and text.size <= 64
    and text.bytes.all(byte => name_bytes.has(byte))
}

expect ["blink", "firefox-128.0_b1", "7", "a".repeat(64)].all(text => is_name(text))
expect not ["", "Blink", "blink ", "..", "a/b", "é", "a".repeat(65)].any(text => is_name(text))
