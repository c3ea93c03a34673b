// Finds the @names in a post. Quotes and code don't count, so that quoting a question or pasting
// `@media print` interrupts nobody.

const name_chars = ascii_set_where(c => c is 'a'..='z' | 'A'..='Z' | '0'..='9' | '-' | '_')
const joiners = ascii_set("-_")

// The name of a team or a topic.
pub type Slug = Text
  where is_slug(it), "must be up to 40 lower-case letters and digits, with hyphens between them"

fn is_slug(text: Str) -> Bool {
  1 <= text.size <= 40
    and text.bytes.all(c => c is 'a'..='z' | '0'..='9' | '-')
    and not text.starts_with("-")
    and not text.ends_with("-")
}

// Returns each name once, in lower case and in the order of the text.
pub fn names_in(text: Str) -> List<Text> {
  var names = Set<Text>()
  for prose in prose_of(text) {
    for at, c in prose.bytes {
      if c == '@' and name_at(prose, at) is some(name) { names.add(name) }
    }
  }

  names.keys()
}

// Returns none if the @ is part of an email address or a link, or no name follows it.
fn name_at(prose: Str, at: Size) -> Text? {
  if at > 0 and (name_chars.has(prose[at - 1]) or prose[at - 1] == '/') { return none }
  name = prose[at + 1..prose.skip(at + 1, name_chars)].trim_chars(joiners).lower_ascii()
  if is_slug(name) { name } else { none }
}

// Returns the pieces of the text that are outside Markdown's quotes, code blocks and code spans.
fn prose_of(text: Str) -> List<Str> {
  var pieces = List<Str>(), is_in_block = false
  for line in text.lines() {
    if is_fence(line) {
      is_in_block = not is_in_block
    } else if not is_in_block and not line.trim_start().starts_with(">") {
      pieces.append(outside_code_spans(line))
    }
  }

  pieces
}

fn is_fence(line: Str) -> Bool {
  trimmed = line.trim_start()
  ticks = trimmed.skip(0, "`")
  ticks >= 3 and not trimmed[ticks..].has('`')
}

// A span runs from some backticks to as many again. Backticks that are never closed hide nothing.
fn outside_code_spans(line: Str) -> List<Str> {
  var pieces = List<Str>(), rest = line
  while rest.find('`') is some(start) {
    end = rest.skip(start, "`")
    pieces.push(rest[..start])
    rest = rest[end..].cut_text(rest[start..end]).1 else rest[end..]
  }

  pieces.push(rest)
  pieces
}
