// Finds the @names in a post. Quotes and code don't count, so that quoting a question or pasting
// `@media print` interrupts nobody.
import unicode
import ./markdown

const name_chars = ascii_set_where(c => c is 'a'..='z' | 'A'..='Z' | '0'..='9' | '-' | '_')
const joiners = ascii_set("-_")

// The name of a team or a topic.
pub type Slug = Text
  where is_slug(it), "must be up to 40 lower-case letters and digits, with hyphens between them"

fn is_slug(text: Str) -> Bool {
  1 <= text.size <= 40
    and text.bytes.all(c => c is 'a'..='z' | '0'..='9' | '-')
    and not text.starts_with("-")
    and not text.ends_with("-")
}

// Returns each name once, in lower case and in the order of the text.
pub fn names_in(text: Str) -> List<Text> {
  prose = markdown.prose_of(text)
  var names = Set<Text>(), last_end: Size? = none
  for at, c in prose.bytes {
    if c != '@' { continue }
    end = prose.skip(at + 1, name_chars)
    name = prose[at + 1..end].trim_chars(joiners).lower_ascii()
    if name.is_empty() or not may_precede(prose[..at], last_end) or not may_follow(prose[end..]) {
      continue
    }

    last_end = end
    if is_slug(name) { names.add(name) }
  }

  names.keys()
}

// Returns false if an @ after this text is part of a word, an email address or a link. `last_end`
// is where the last name that counted ends, whether or not it could be a team's.
fn may_precede(text: Str, last_end: Size?) -> Bool {
  var before = text.trim_end_chars("_")
  c = before.next_back() else return true
  if c == '/' { before.size == last_end } else { not is_in_word(c) }
}

// Returns false if a name before this text is part of a longer word, or of a package such as
// @types/node.
fn may_follow(text: Str) -> Bool {
  var after = text
  c = after.next_char() else return true
  if c == '/' { not starts_with_letter_or_digit(after) } else { not is_in_word(c) }
}

fn starts_with_letter_or_digit(text: Str) -> Bool {
  var rest = text
  rest.next_char() is some(c) and is_letter_or_digit(c)
}

// Letters that have no case are left out, since Chinese and Japanese put no spaces around a
// mention.
fn is_letter_or_digit(c: Char) -> Bool {
  unicode.is_lower(c) or unicode.is_upper(c) or c is '0'..='9'
}

fn is_in_word(c: Char) -> Bool {
  is_accent = c is '\u{300}'..='\u{36f}'
  is_letter_or_digit(c) or is_accent or c is '-' | '_'
}
