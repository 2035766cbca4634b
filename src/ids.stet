// The names that traffic staff give to breaks and spots.

pub type BreakId = Text
  where is_id(it), "must be 1 to 64 letters, digits, -, _ or ., and begin with a letter or a digit"

pub type SpotId = Text
  where is_id(it), "must be 1 to 64 letters, digits, -, _ or ., and begin with a letter or a digit"

pub fn has_no_repeats(ids: [SpotId]) -> Bool { ids.all(id => ids.count(other => other == id) == 1) }

// Ids go into URLs and spreadsheets as they are, so none can be ".." or begin a formula.
fn is_id(text: Str) -> Bool {
  first = text.get(0) else return false
  text.size <= 64
    and is_alphanumeric(first)
    and text.bytes.all(byte => is_alphanumeric(byte) or byte is '-' | '_' | '.')
}

fn is_alphanumeric(byte: u8) -> Bool { byte.is_letter() or byte.is_digit() }

expect ["a", "007", "ABCD1234000H", "news-1_a.2", "x".repeat(64)].all(id => is_id(id))
expect not ["", "..", "-1", "=A1", "a/b", "a b", "a,b", "é", "x".repeat(65)].any(id => is_id(id))
