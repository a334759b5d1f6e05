// Names that have only one spelling, so that "Fraud" and "fraud " can't become two topics.

pub type Slug = Text where is_slug(it, 32), "must be 1 to 32 lower-case letters, digits or hyphens"

pub fn is_slug(text: Str, max_size: Int) -> Bool {
  1 <= text.size <= max_size and text.bytes.all(byte => byte is 'a'..='z' | '0'..='9' | '-')
}

expect is_slug("late-fees-2", 11) and not is_slug("late-fees-2", 10)
expect ["", "Fraud", "fraud ", "a/b", "é"].all(text => not is_slug(text, 32))
