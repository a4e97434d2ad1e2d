// Turns what's typed in a form into the register's values, or says what's wrong with it.
import unicode
import ../rules/register { Refusal }

pub fn filled<T>(take entry: T?, what: Str) -> T {
  entry else fail Refusal { reason: "Enter {what}." }
}

pub fn named(entry: Str, what: Str) -> Text {
  name = unicode.trim(entry)
  if name.is_empty() { fail Refusal { reason: "Enter {what}." } }
  name
}
