// Tells a post's own words from its code and quotes. Code begins and ends where CommonMark puts it,
// with the exceptions that NOTES.md gives.
//
// A Reader splits the lines into paragraphs, and drops those that are in a fenced block. Then each
// paragraph loses its code spans, and its lines that start with `>`.
//
// Other writers wait while a post is read, so nothing here may search the rest of a post again for
// each line, marker or backtick.

const digits = ascii_set("0123456789")

// A line that's indented this far past its container starts no block, and closes no fence.
const code_indent = 4

// Returns the text without its quotes, and with white space in place of its code.
pub fn prose_of(text: Str) -> Text {
  lines = text
    .replace("\r\n", "\n")
    .replace("\r", "\n")
    .lines()
    .map(line => expand_tabs_and_trim_end(line))
  var reader = Reader {}
  for line in lines { reader.read(line) }
  reader.paragraphs.map(paragraph => paragraph.prose()).join("")
}

fn expand_tabs_and_trim_end(line: Str) -> Text {
  var expanded = ""
  for piece in line.split('\t') {
    expanded.add(piece)
    expanded.add(" ".repeat(4 - expanded.size % 4))
  }

  expanded.trim_end_chars(" ")
}

// These are CommonMark's, and only decide where blocks end. An item's lines are indented by its
// width.
type Container = block_quote | item(width: Size)

// What a line holds inside its containers.
type Content = blank | empty_item | rule | heading | fence | indented | text

// `depth` counts the containers around it, and `paragraphs` those that came before it.
data Fence { marks: Text, depth: Size, paragraphs: Size }

// What the line above left open, for a line to go on with. A `nested_paragraph` is inside a
// container that this line isn't indented or marked for.
type Above = nothing | paragraph | nested_paragraph | indented_code

// The containers that a line opens, and what it holds inside them.
data Opening { containers: List<Container>, content: Content, text: Str }

// The lines that a code span may run over. A heading is one too, and so is indented code.
data Paragraph { lines: List<Line> }

// A line is hidden if it starts with a `>`, after any indentation and list markers. That's our own
// rule, so a line may be in a block quote and still not be hidden.
data Line { text: Text, is_hidden: Bool }

// A fence hides nothing unless it's closed. So the lines after one are read like any others, and
// their paragraphs are dropped when it closes.
type Reader {
  containers: List<Container> = [],  // those that are open, outermost first
  block_quotes: List<Size> = [],     // where those are in `containers`
  fences: List<Fence> = [],          // those that may yet be closed, outermost first
  previous: Content = :blank,
  paragraphs: List<Paragraph> = [],
}

// A line is blank, closes a fence, goes on with the last paragraph or starts another.
fn Reader.read(edit self, line: Str) {
  margins = @margins_of(line)
  depth = margins.size - 1
  rest = line[margins[depth]..]
  if rest.is_empty() { return @read_blank(line.count(">")) }

  @end_fences_beyond(depth)
  if @fences.find_where(fence => fence.is_closed_by(line[margins[fence.depth]..])) is some(at) {
    return @close_fence(at)
  }

  above = left_open(@previous, is_in_same_containers: depth == @containers.size)
  opening = Opening(rest, above)
  if opening.containers.is_empty() and goes_on(above, opening.content) {
    @paragraphs[@paragraphs.size - 1].lines.push(Line(line))
  } else {
    @end_containers_beyond(depth)
    @start_paragraph(line, opening)
  }
}

table left_open(previous: Content, is_in_same_containers: Bool) -> Above {
  :text or :fence | true  => :paragraph
  :text or :fence | false => :nested_paragraph
  :indented       | true  => :indented_code
  _               | _     => :nothing
}

// A paragraph's later lines may have any indentation, and still keep its containers open.
table goes_on(above: Above, content: Content) -> Bool {
  :paragraph or :nested_paragraph | :text or :indented => true
  :indented_code                  | :indented          => true
  _                               | _                  => false
}

fn Reader.start_paragraph(edit self, line: Str, opening: Opening) {
  Opening { containers, content, text } = opening
  for container in containers {
    if container is :block_quote { @block_quotes.push(@containers.size) }
    @containers.push(container)
  }

  if content is :fence { @open_fence(first_run(text.trim_start())) }
  @paragraphs.push(Paragraph { lines: [Line(line)] })
  is_empty_item = content is :blank and containers.last() is some(:item(_))
  @previous = if is_empty_item { :empty_item } else { content }
}

// Returns 0, and then where the line's text starts inside each open container that it continues.
fn Reader.margins_of(self, line: Str) -> List<Size> {
  var margins: List<Size> = [0], at = 0
  for container in @containers {
    at += match container {
      :block_quote => quote_width(line[at..]) else break
      :item(width) => if is_indented(line[at..], width) { width } else { break }
    }

    margins.push(at)
  }

  margins
}

// A blank line ends the block quotes that it has no `>` for, and an item that has nothing in it
// yet.
fn Reader.read_blank(edit self, quote_marks: Size) {
  @end_containers_beyond(
    @block_quotes.get(quote_marks) else (@containers.size - Int(@previous is :empty_item))
  )
  @previous = :blank
}

fn Reader.end_containers_beyond(edit self, depth: Size) {
  @end_fences_beyond(depth)
  @containers.truncate(depth)
  @block_quotes.truncate(@block_quotes.partition_point(at => at < depth))
}

// A block that was never closed ends with its container, and no paragraph runs on from it.
fn Reader.end_fences_beyond(edit self, depth: Size) {
  while @fences.last() is some(fence) and fence.depth > depth {
    _ = @fences.pop()
    @previous = :blank
  }
}

fn Reader.open_fence(edit self, marks: Str) {
  depth = @containers.size

  // There's no need to wait for a line that would close an earlier fence too.
  if @fences.any(earlier => earlier.depth == depth and marks.starts_with(earlier.marks)) { return }
  @fences.push(Fence { marks, depth, paragraphs: @paragraphs.size })
}

fn Reader.close_fence(edit self, at: Size) {
  Fence { depth, paragraphs, .. } = @fences[at]
  @fences.truncate(at)
  @paragraphs.truncate(paragraphs)
  @end_containers_beyond(depth)
  @previous = :blank
}

fn Fence.is_closed_by(self, text: Str) -> Bool {
  unindented(text) is some(marks) and marks.starts_with(@marks) and first_run(marks) == marks
}

// `text` is what's left of a line inside the containers that it continues.
fn Opening.new(text: Str, above: Above) -> Opening {
  rule_size = final_rule(text).size
  var containers = List<Container>(), rest = text, is_under_text = above is :paragraph
  while rest.size > rule_size {
    if quote_width(rest) is some(width) {
      containers.push(:block_quote)
      rest = rest[width..]
    } else {
      width = item_width(rest, is_under_text) else break
      containers.push(:item(width))
      rest = rest.slice(width, rest.size) else ""
    }

    is_under_text = false  // A new container has nothing in it yet.
  }

  Opening { containers, content: content_of(rest, is_under_text), text: rest }
}

// If the text starts with a `>`, returns how much of it that takes, along with one space after it.
fn quote_width(text: Str) -> Size? {
  quoted = try unindented(text)?.strip_prefix(">")
  text.size - quoted.trim_prefix(" ").size
}

// If the text starts a list item, returns how far that item's content is indented.
fn item_width(text: Str, is_under_text: Bool) -> Size? {
  item = try unindented(text)
  after = try after_list_marker(item)
  number = item[..item.skip(0, digits)]
  if number.size > 9 { return none }

  // Only a list that starts at 1, and with something in it, can interrupt a paragraph.
  if is_under_text and (after.is_empty() or (number.to_int() is some(n) and n != 1)) { return none }
  gap = after.skip(0, " ")
  text.size - after.size + if 1 <= gap <= code_indent { gap } else { 1 }
}

// Returns what follows a marker such as the `-` or `1.` of a list.
fn after_list_marker(text: Str) -> Str? {
  at = text.skip(0, digits)
  mark = try text.get(at)
  is_marker = if at == 0 { mark is '-' | '*' | '+' } else { mark is '.' | ')' }
  if is_marker and text.get(at + 1) is none | some(' ') { text[at + 1..] } else { none }
}

fn content_of(text: Str, is_under_text: Bool) -> Content {
  line = unindented(text) else return :indented
  marks = first_run(line)
  after = line[marks.size..]
  match line.get(0) else return :blank {
    '`' if marks.size >= 3 and not after.has('`') => :fence
    '~' if marks.size >= 3 => :fence
    '#' if marks.size <= 6 and after.get(0) is none | some(' ') => :heading
    '=' | '-' if is_under_text and after.is_empty() => :rule  // It underlines a heading.
    else => if final_rule(line) == line { :rule } else { :text }
  }
}

// Returns the rule that the text ends with, such as `***` or `- - -`, or "" if it has none.
fn final_rule(text: Str) -> Str {
  mark = text.last_bytes(1)
  if mark is not "-" | "*" | "_" { return "" }
  before = text.bytes.find_last_where(c => c != mark[0] and c != ' ')
  rule = if before is some(at) { text[at + 1..] } else { text }
  if rule.count(mark) >= 3 { rule } else { "" }
}

// Returns the text's first character and its repeats, if that's in ASCII.
fn first_run(text: Str) -> Str {
  text.first_bytes(text.bytes.find_where(c => c != text[0]) else text.size)
}

fn is_indented(text: Str, width: Size) -> Bool { text.first_bytes(width).skip(0, " ") == width }

// Drops the text's indentation, or returns none if that's enough to make it code.
fn unindented(text: Str) -> Str? {
  if is_indented(text, code_indent) { none } else { text.trim_start_chars(" ") }
}

fn Line.new(text: Str) -> Line {
  var rest = text.trim_start()
  while after_list_marker(rest) is some(after) { rest = after.trim_start() }
  Line { text, is_hidden: rest.starts_with(">") }
}

fn text_of(lines: [Line]) -> Text { lines.map(line => "{line.text}\n").join("") }

// Markdown runs a block quote's paragraph on into lines that have no `>`, which we don't hide.
// Backticks may pair differently with and without the hidden lines, so only what's code in both
// readings is left out.
fn Paragraph.prose(self) -> Text {
  whole = without_code_spans(text_of(@lines))
  if not @lines.any(line => line.is_hidden) { return whole }
  var prose = List<u8>(), start = 0
  for lines in @lines.chunks_by(line => line.is_hidden) {
    text = text_of(lines)
    if not lines[0].is_hidden {
      alone = without_code_spans(text)
      for at, c in alone.bytes {
        prose.push(if c == ' ' { whole[start + at] } else { c })
      }
    }

    start += text.size
  }

  prose.into_text() else panic("a span holds whole characters")
}

// Puts a space in place of each byte of a span, which runs from some backticks to exactly as many
// again. A backslash escapes a backtick only outside a span.
fn without_code_spans(text: Str) -> Text {
  runs = backtick_runs(text)
  var shown = "", at = after_unpaired_fence(text, runs)
  while at < text.size {
    ticks = text.skip(at, "`") - at
    if ticks == 0 {
      at += if text[at] == '\\' { 2 } else { 1 }
    } else if next_run(runs, ticks, at) is some(last) {
      shown.add(text[shown.size..at])
      shown.add(" ".repeat(last + ticks - at))
      at = last + ticks
    } else {
      at += ticks
    }
  }

  shown + text[shown.size..]
}

// A paragraph can only begin with a fence if Markdown never closed it. But people close a block at
// the end of its last line, so such a fence starts a span if the next backticks to match it end a
// line of text. Otherwise it's plain text, and this returns its size. Only a fence at the left
// margin is looked for.
fn after_unpaired_fence(text: Str, runs: Map<Int, List<Int>>) -> Size {
  is_fence =
    text.starts_with("```") and content_of(text.cut('\n').0, is_under_text: false) is :fence
  if not is_fence { return 0 }
  ticks = text.skip(0, "`")
  is_paired = next_run(runs, ticks, 0) is some(last) and ends_line_of_text(text, last, ticks)
  if is_paired { 0 } else { ticks }
}

fn ends_line_of_text(text: Str, start: Int, ticks: Int) -> Bool {
  text[start + ticks] == '\n' and not text[..start].trim_end_chars(" ").ends_with("\n")
}

// Returns where each run of backticks starts, by its size.
fn backtick_runs(text: Str) -> Map<Int, List<Int>> {
  var runs = Map<Int, List<Int>>(), end = 0
  while text[end..].find('`') is some(gap) {
    start = end + gap
    end = text.skip(start, "`")
    runs.get_or_insert(end - start, []).push(start)
  }

  runs
}

fn next_run(runs: Map<Int, List<Int>>, ticks: Int, after: Int) -> Int? {
  starts = try runs.get(ticks)
  starts.get(starts.partition_point(start => start <= after))
}
