// The ids that operators and meters choose.

const name_letters =
  ascii_set_where(c => c is 'a'..='z' | 'A'..='Z' | '0'..='9' | '-' | '_' | '.' | ':')

// A name needs no escaping in a path, and a spreadsheet won't take one for a formula.
fn is_name(text: Str) -> Bool {
  1 <= text.size <= 64
    and (text[0].is_letter() or text[0].is_digit())
    and text.bytes.all(byte => name_letters.has(byte))
}

pub type Name = Text
  where is_name(it), "must be 1 to 64 letters, digits or - _ . : and start with a letter or digit"

pub type MeterId = Name
pub type CustomerId = Name
pub type RecordId = Name

expect is_name("m-1") and is_name("2027-03-01T09:00:00Z") and is_name("a".repeat(64))
expect not is_name(each("", "..", "-1", "=1+1", "a/b", "a b", "é", "a".repeat(65)))
