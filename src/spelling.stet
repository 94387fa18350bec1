// When two names or qualifications that were typed differently count as the same.
import unicode

// A soft hyphen, and three kinds of space that have no width. Pasted text can have them.
const unseen = ["\u{ad}", "\u{200b}", "\u{2060}", "\u{feff}"]

// The text in lower case, with plain spacing. It's fit to show, so a Turkish ı stays one.
pub fn key_of(text: Str) -> Text {
  var seen = Text(text)
  for char in unseen { seen = seen.replace(char, "") }
  unicode.name_key(unicode.words(seen).join(" "))
}

// The two keys are the same once I, i, İ and ı count as one letter. This makes no copies, since
// it's called for every mark in the journal.
pub fn is_alike(a: Str, b: Str) -> Bool {
  claim never panics
  claim terminates

  var rest_a = a.bytes, rest_b = b.bytes
  while not rest_a.is_empty() and not rest_b.is_empty() {
    decreases rest_a.size

    if after_i(rest_a) is some(next_a) and after_i(rest_b) is some(next_b) {
      (rest_a, rest_b) = (next_a, next_b)
    } else if rest_a[0] == rest_b[0] {
      (rest_a, rest_b) = (rest_a[1..], rest_b[1..])
    } else {
      return false
    }
  }

  rest_a.is_empty() and rest_b.is_empty()
}

// What follows, if the key starts with that letter. A key has İ as an i and a dot.
fn after_i(key: [u8]) -> [u8]? {
  key.strip_prefix("i\u{307}") else key.strip_prefix("i") else key.strip_prefix("ı")
}
