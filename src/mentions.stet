// Finds the @names in a post. Quotes and code don't count, so that quoting a question or pasting
// `@media print` interrupts nobody.
import unicode

const name_chars = ascii_set_where(c => c is 'a'..='z' | 'A'..='Z' | '0'..='9' | '-' | '_')
const joiners = ascii_set("-_")
const digits = ascii_set("0123456789")
const bullets = ascii_set("-*+")
const number_ends = ascii_set(".)")
const fence_marks = [ascii_set("`"), ascii_set("~")]

// The name of a team or a topic.
pub type Slug = Text
  where is_slug(it), "must be up to 40 lower-case letters and digits, with hyphens between them"

fn is_slug(text: Str) -> Bool {
  1 <= text.size <= 40
    and text.bytes.all(c => c is 'a'..='z' | '0'..='9' | '-')
    and not text.starts_with("-")
    and not text.ends_with("-")
}

// Returns each name once, in lower case and in the order of the text.
pub fn names_in(text: Str) -> List<Text> {
  var names = Set<Text>()
  for paragraph in paragraphs_of(text) {
    for prose in outside_code_spans(paragraph) {
      for at, c in prose.bytes {
        if c == '@' and name_at(prose, at) is some(name) { names.add(name) }
      }
    }
  }

  names.keys()
}

// Returns none if the @ is part of an email address, a link or a package such as @types/node, or
// no name follows it.
fn name_at(prose: Str, at: Size) -> Text? {
  end = prose.skip(at + 1, name_chars)
  var before = prose[..at], after = prose[end..]
  if after.strip_prefix("/") is some(path) and starts_with_letter_or_digit(path) { return none }
  if before.next_back() is some(c) and (c == '/' or is_in_word(c)) { return none }
  if after.next_char() is some(c) and is_in_word(c) { return none }
  name = prose[at + 1..end].trim_chars(joiners).lower_ascii()
  if is_slug(name) { name } else { none }
}

fn starts_with_letter_or_digit(text: Str) -> Bool {
  var rest = text
  rest.next_char() is some(c) and is_letter_or_digit(c)
}

// Letters that have no case are left out, since Chinese and Japanese put no spaces around a
// mention.
fn is_letter_or_digit(c: Char) -> Bool {
  unicode.is_lower(c) or unicode.is_upper(c) or c is '0'..='9'
}

fn is_in_word(c: Char) -> Bool {
  is_accent = c is '\u{300}'..='\u{36f}'
  is_letter_or_digit(c) or is_accent or c is '-' | '_'
}

// Returns the text that's outside Markdown's quotes and code blocks. A code span may go on over
// several lines, but not past the end of its paragraph.
fn paragraphs_of(text: Str) -> List<Text> {
  lines = text.lines()
  block_ends = ends_of_blocks(lines)
  var paragraphs = List<Text>(), current = "", resume = 0
  for at, line in lines {
    if at < resume { continue }
    content = without_list_markers(line)
    if block_ends.get(at) is some(end) { resume = end + 1 }

    is_prose = at >= resume and not content.is_empty() and not content.starts_with(">")
    starts_item = content.size < line.trim_start().size
    if starts_item or not is_prose { paragraphs.push(replace(edit current, "")) }
    if is_prose { current.add("{content}\n") }
  }

  paragraphs.push(current)
  paragraphs
}

// For each line that could open a block, finds the line that would close it, if there is one.
fn ends_of_blocks(lines: [Str]) -> Map<Int, Int> {
  var ends = Map<Int, Int>()
  for mark in fence_marks {
    var nearest = List<Int>()  // Item n is the next line that could close n + 1 of this mark.
    for at, line in reverse lines {
      opening = opening_marks(without_list_markers(line), mark)
      if opening >= 3 and nearest.get(opening - 1) is some(end) { ends[at] = end }

      closing = closing_marks(line, mark)
      nearest.grow_to(closing, at)
      for size in 0..closing { nearest[size] = at }
    }
  }

  ends
}

// Drops the line's indentation, and any `- ` or `1. ` at its start.
fn without_list_markers(line: Str) -> Str {
  var rest = line.trim_start()
  loop {
    at = rest.skip(0, digits)
    markers = if at == 0 { bullets } else { number_ends }
    if not (rest.get(at) is some(c) and markers.has(c) and rest.get(at + 1) is some(' ')) {
      return rest
    }

    rest = rest[at + 1..].trim_start()
  }
}

// A block opens with backticks or tildes that may have a label after them, and closes with a line
// of at least as many of the same. These two return 0 for a line that can't do so.
fn opening_marks(line: Str, mark: AsciiSet) -> Size {
  marks = line.skip(0, mark)
  if line[marks..].find_in(mark) is none { marks } else { 0 }
}

fn closing_marks(line: Str, mark: AsciiSet) -> Size {
  trimmed = line.trim()
  if trimmed.skip(0, mark) == trimmed.size { trimmed.size } else { 0 }
}

// A span runs from some backticks to exactly as many again. Backticks that are never closed hide
// nothing.
fn outside_code_spans(paragraph: Str) -> List<Str> {
  var pieces = List<Str>(), rest = paragraph
  while rest.find('`') is some(start) {
    end = rest.skip(start, "`")
    pieces.push(rest[..start])
    rest = after_ticks(rest[end..], end - start) else rest[end..]
  }

  pieces.push(rest)
  pieces
}

// Returns what follows the first run of exactly this many backticks.
fn after_ticks(text: Str, ticks: Int) -> Str? {
  var rest = text
  loop {
    start = try rest.find('`')
    end = rest.skip(start, "`")
    rest = rest[end..]
    if end - start == ticks { return rest }
  }
}
