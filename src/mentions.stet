// Finds the @names in a post. Quotes and code don't count, so that quoting a question or pasting
// `@media print` interrupts nobody.
import unicode
import ./markdown

const name_chars = ascii_set_where(c => c is 'a'..='z' | 'A'..='Z' | '0'..='9' | '-' | '_')
const joiners = ascii_set("-_")

// The name of a team or a topic.
pub type Slug = Text
  where is_slug(it), "must be up to 40 lower-case letters and digits, with hyphens between them"

fn is_slug(text: Str) -> Bool {
  1 <= text.size <= 40
    and text.bytes.all(c => c is 'a'..='z' | '0'..='9' | '-')
    and not text.starts_with("-")
    and not text.ends_with("-")
}

// Returns each name once, in lower case and in the order of the text.
pub fn names_in(text: Str) -> List<Text> {
  prose = markdown.prose_of(text)
  var names = Set<Text>()
  for at, c in prose.bytes {
    if c == '@' and name_at(prose, at) is some(name) { names.add(name) }
  }

  names.keys()
}

// Returns none if the @ is part of an email address, a link or a package such as @types/node, or
// no name follows it.
fn name_at(prose: Str, at: Size) -> Text? {
  end = prose.skip(at + 1, name_chars)
  var before = prose[..at], after = prose[end..]
  if after.strip_prefix("/") is some(path) and starts_with_letter_or_digit(path) { return none }
  if before.next_back() is some(c) and (c == '/' or is_in_word(c)) { return none }
  if after.next_char() is some(c) and is_in_word(c) { return none }
  name = prose[at + 1..end].trim_chars(joiners).lower_ascii()
  if is_slug(name) { name } else { none }
}

fn starts_with_letter_or_digit(text: Str) -> Bool {
  var rest = text
  rest.next_char() is some(c) and is_letter_or_digit(c)
}

// Letters that have no case are left out, since Chinese and Japanese put no spaces around a
// mention.
fn is_letter_or_digit(c: Char) -> Bool {
  unicode.is_lower(c) or unicode.is_upper(c) or c is '0'..='9'
}

fn is_in_word(c: Char) -> Bool {
  is_accent = c is '\u{300}'..='\u{36f}'
  is_letter_or_digit(c) or is_accent or c is '-' | '_'
}
