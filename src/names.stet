// The names and texts that editors give to things.
import error
import json

const name_bytes = ascii_set_where(c => c is 'a'..='z' | '0'..='9' | '.' | '_' | '-')

// Names are in lower case, so that "Blink" and "blink" can't pass for two engines.
pub type Name = Text
  where is_name(it),
    "must be 1 to 64 of a-z, 0-9, '.', '_' and '-', and begin with a letter or a digit"

// Reads a name in a path as if it were in a body, so that a bad one gets 400 and the message above.
// As a `Name`, it would get 404.
pub fn check_name(name: Str) {
  _ = json.decode<Name>(json.quote(name)) catch e {
    refusal = error.new_with_cause(400, e.reason_as_sentence(), :invalid)
    fail error.with_field(refusal, "name")
  }
}

fn is_name(text: Str) -> Bool {
  first = text.get(0) else return false
  (first.is_letter() or first.is_digit())
    and text.size <= 64
    and text.bytes.all(byte => name_bytes.has(byte))
}

expect ["blink", "firefox-128.0_b1", "7", "a".repeat(64)].all(text => is_name(text))
expect not ["", "Blink", "blink ", "..", "a/b", "é", "a".repeat(65)].any(text => is_name(text))

// A test's name is usually its path in the suite, such as "css/grid/Gap-001.html".
pub type TestName = Text
  where 1 <= it.size <= 200 and is_visible_ascii(it),
    "must be 1 to 200 ASCII characters, with no spaces"

// Volunteers open these, so no other scheme is allowed.
pub type Link = Text where is_link(it), "must be an http or https URL of at most 500 characters"

pub type ShortText = Text where 1 <= it.size <= 200

fn is_visible_ascii(text: Str) -> Bool { text.bytes.all(byte => byte is '!'..='~') }

fn is_link(text: Str) -> Bool {
  rest = text.strip_prefix("https://") else text.strip_prefix("http://") else return false
  not rest.is_empty() and text.size <= 500 and is_visible_ascii(text)
}

expect is_link("https://tests.example/a?b") and is_link("http://tests.example")
expect not ["https://", "https://a b", "file:///a", "tests.example"].any(text => is_link(text))
