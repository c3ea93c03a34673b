// Which of a post's names are hidden by its code and quotes.
import ./mentions { Ending, found_in, names_in }

test found_in {
  "> @compiler, why?\nAsk @layout"           => "layout"
  "`@media` and ``a ` @page`` break @layout" => "layout"
  "```css\n@media print\n```\n@layout"       => "layout"
  "```@media``` @css\n@layout"               => "css layout"
  "```\n@layout"                             => "layout"
  "it`s slow, @compiler"                     => "compiler"
}

test "a mention after code is found, and one inside it isn't" {
  text = each(
    "1. ```css\n   @media print\n   ```\n\n@layout, why?",
    "````md\n```css\n@media print\n```\n````\n@layout",
    "````\n```\n````\n@layout",
    "```\n@media print```\n@layout",
    "`a\n@media` breaks @layout in `b`",
    "`a `` b` breaks @layout in `c`",
    "- > @media\n\n@layout",
  )

  expect found_in(text) == "layout"
}

test "a block between tildes is code, and each kind of fence is only text inside the other" {
  text = each(
    "~~~css\n@media print \{}\n~~~\n@layout why?",
    "~~~css\n```\n@media print \{}\n~~~\n@layout why?\n```",
    "```css\n~~~\n@media print \{}\n```\n@layout why?\n~~~",
    "~~~ `css`\n@media print\n~~~~\n@layout",
    "~~~\n@layout\n```",
    "~~\n@layout\n~~",
    "~~~ Help ~~~ @layout",
  )

  expect found_in(text) == "layout"
}

test "a block begins and ends where Markdown puts it" {
  text = each(
    "I get:\n\n    a = name;\n        ~~~~\n\n@compiler why?\n\n    b = name;\n        ~~~~",
    "~~~\nlet a = foo;\n        ~~~\n@media print \{}\n~~~\n@compiler why?",
    "1.\t```\n\tmake\n\t```\n\n@compiler why?\n\n```\nerror\n```",
    "- ```\n  make\n- @compiler why?\n\n```\nerror\n```",
    "```md\n1. Add:\n    ```css\n    a \{}\n    ```\n```\n@compiler why?\n```\nerror\n```",
    "```\nnever closed\n@compiler why?",
    "> it fails\n@compiler why?",
  )

  expect found_in(text) == "compiler"
}

test "a fence starts its line, and only one of tildes may have more of its marks after it" {
  expect found_in("Try ```css\n@media print\n```\n@layout") == "media layout"
  expect found_in("~~~ Help ~~~ @layout\n~~~\n@media print\n~~~") == "media"
  expect found_in("``` Help ``` @layout\n```\n@media print\n```") == "layout"
}

test "a fence may be indented four spaces only inside a list item" {
  block = "\n    ~~~\n    @media\n    ~~~"
  for item in ["-", "-     a", "a\n1. b", "a\n\n2. b", "1. a\n2. b", "> a\n2. b", "- ***", "- -"] {
    expect found_in(item + block) == ""
  }

  for other in [
    "-a", "-\n", "a\n2. b", "a\n*", "* * *", "- a\n\nb", "- a\n# b", "-    a", "> - a",
  ] {
    expect found_in(other + block) == "media"
  }
}

test "a block in a quote ends with the quote" {
  expect found_in("> ~~~\n{each("", "\n", ">\n")}@compiler\n{each("> ", "")}~~~") == "compiler"
}

test "after a fence that's never closed, other code and quotes still hide their names" {
  hidden = each("`@media`", "> @media", "~~~\n  @media\n  ~~~")
  expect found_in("{each("", "- ")}```\n  @compiler\n  {hidden}\n- @layout") == "compiler layout"
}

test "a block in a list asks nobody" {
  expect found_in("1.\t```css\n\ta \{}\n\n\t@media print \{}\n\t```") == ""
  expect found_in("- a\n  - b\n    ~~~\n    @media print \{}\n    ~~~") == ""
}

test "code doesn't run on from a heading" {
  expect found_in("# Stray ` in a template\n@compiler why does `foo` fail?") == "compiler"
}

test "a backslash escapes a backtick, except in code" {
  expect found_in("Why is \\` an error, @compiler? It breaks `foo`.") == "compiler"
  expect found_in("Is \\` allowed in `@media print`?") == ""
  expect found_in("In `C:\\` it fails, @compiler, with `foo`.") == "compiler"
}

test "a backtick in a quote doesn't cost the next line its mention" {
  expect found_in("> it said `a\nb` so @compiler, why `foo`?") == "compiler"
  expect found_in("> it`s slow\n@compiler, why `foo`?") == "compiler"
}

test "the backticks of a fence that's never closed don't hide its text as inline code" {
  expect found_in("```\n@compiler why {each("does ``` fail?", "not?\n    ```")}") == "compiler"
}

test "backticks at the end of a block's last line are read as inline code" {
  expect found_in("{each("", " ", "- ")}```css\n  @media print \{}```\n@layout") == "layout"
  expect found_in("```\n@media print\n\na \{}```") == "media"
}

// README.md gives this as a limit.
test "an unclosed fence that isn't at the left margin pairs with backticks in the middle of a line" {
  expect found_in("{each(" ", "- ")}```\n  @compiler why does ``` fail? @layout") == "layout"
}

type SpanTicks = Int where 1 <= it <= 2
type FenceSize = Int where 3 <= it <= 5

table FenceKind | mark: Str | other: Str {
  backticks     | "`"       | "~"
  tildes        | "~"       | "`"
}

// What a line may begin with, and what the next lines of the same list item then do.
table Margin    | first: Str         | rest: Str {
  plain         | ""                 | ""
  indented      | "  "               | "  "
  bullet        | "- "               | "  "
  numbered      | "12. "             | "    "
  nested        | "* 1) "            | "     "
  tabbed        | "1.\t"             | "\t"
  mixed         | "+\t"              | "  \t"
  wide          | "-    "            | "     "
  sublist       | "- a\n  - "        | "    "
  later_in_item | "10. a\n\n    "    | "\t"
  after_wrap    | "10. a\nb\n\n    " | "    "
  under_marker  | "\n10.\n    "      | "    "
}

// What may go around a line's words, so that the next line can't be part of the same paragraph.
table Heading | before: Str | after: Str {
  hashes      | "## "       | ""
  underlined  | ""          | "="
  dashed      | ""          | "--"
  ruled_off   | ""          | "_ _ _"
}

// Text that neither opens code nor escapes what comes after it.
table Escape         | text: Str {
  nothing            | ""
  tick               | "\\`"
  two_ticks          | "\\`\\`"
  backslash          | "\\\\"
  backslash_and_tick | "\\\\\\`"
  letter             | "\\é"
}

type BlockLine =
  | blank
  | quoted
  | listed
  | one_tick
  | shorter_fence
  | fence_with_text
  | other_fence
  | indented_fence
  | quoted_fence
  | listed_fence

type Words = name(Ending) | span(SpanTicks, Bool, Escape) | escape(Escape) | line_break

type Part =
  | paragraph(Margin, List<Words>)
  | stray_tick(Margin)
  | block(Margin, FenceKind, FenceSize, List<BlockLine>)
  | quote(Margin)
  | wrapped_quote(Margin)
  | heading(Margin, Heading)
  | indented_code(Margin, FenceKind, FenceSize)
  | unclosed_block(Margin, FenceKind, FenceSize)

// A post that's written along with its answer. No mention of @media in it should count.
type Draft { text: Text = "", asked: List<Text> = [] }

fn Draft.ask(edit self, ending: Str = "") {
  name = "team-{@asked.size}"
  @text.add("@{name}{ending} ")
  @asked.push(name)
}

// This mention is lost if an earlier backtick is allowed to pair with the one after it.
fn Draft.ask_before_code(edit self) {
  @ask()
  @text.add("`@media`\n\n")
}

fn Draft.add_words(edit self, margin: Margin, words: Words) {
  match words {
    :name(ending) => if ending.counts {
      @ask(ending.text)
    } else {
      @text.add("@media{ending.text} ")
    }
    :line_break => @text.add("\n{margin.rest}and ")
    :escape(escape) => @text.add("{escape.text} ")
    :span(size, wraps, escape) => {
      (ticks, other_ticks) = ("`".repeat(size), "`".repeat(3 - size))
      gap = if wraps { "\n{margin.rest}" } else { " " }
      last = if escape is :nothing { "" } else { "\\" }
      @text.add("{escape.text}{ticks}a {other_ticks} @media{gap}@media{last}{ticks} ")
    }
  }
}

fn BlockLine.within(self, fence: Str, other_fence: Str) -> Text {
  match self {
    :blank => ""
    :quoted => "> a"
    :listed => "- a"
    :one_tick => "a ` b"
    :shorter_fence => fence[1..]
    :fence_with_text => "/// {fence}"
    :other_fence => other_fence
    :indented_fence => "    {fence}"
    :quoted_fence => "> {fence}"
    :listed_fence => "- {fence}"
  }
}

fn Draft.add(edit self, part: Part) {
  match part {
    :paragraph(margin, all_words) => {
      @text.add("{margin.first}So ")
      for words in all_words { @add_words(margin, words) }
      @text.add("\n\n")
    }
    :stray_tick(margin) => {
      @text.add("{margin.first}It`s for ")
      @ask()
      @text.add("\n- It`s for ")
      @ask()
      @text.add("\n\n")
    }
    :block(margin, kind, size, lines) => {
      (fence, other_fence) = (kind.mark.repeat(size), kind.other.repeat(size))
      @text.add("{margin.first}{fence}css\n")
      for line in lines {
        @text.add("{margin.rest}{line.within(fence, other_fence)}\n{margin.rest}@media\n")
      }

      @text.add("{margin.rest}{fence}\n")
    }
    :quote(margin) => @text.add("{margin.first}> a ```` @media\n")
    :wrapped_quote(margin) => {
      @text.add("{margin.first}> ` @media\n")
      @ask()
      @text.add("` ")
      @ask()
      @text.add("`a`\n\n")
    }
    :heading(margin, heading) => {
      @text.add("\n{margin.first}{heading.before}It`s for ")
      @ask()
      if not heading.after.is_empty() { @text.add("\n{margin.rest}{heading.after}") }
      @text.add("\n{margin.rest}")
      @ask_before_code()
    }
    :indented_code(margin, kind, size) => {
      @text.add("{margin.first}I get:\n\n{margin.rest}    {kind.mark.repeat(size)}\n")
      @text.add("{margin.rest}    It`s for ")
      @ask()
      @text.add("\n{margin.rest}")
      @ask_before_code()
    }
    :unclosed_block(margin, kind, size) => {
      item: Margin = if margin is :plain | :indented { :bullet } else { margin }
      @text.add("{item.first}{kind.mark.repeat(size)}\n{item.rest}It`s for ")
      @ask()
      @text.add("\n")  // The next line isn't in the item, so the block ends here.
      @ask_before_code()
    }
  }
}

test "a post asks exactly the names outside its code and quotes" (parts: List<Part>) {
  var draft = Draft {}
  for part in parts { draft.add(part) }
  draft.ask()
  expect names_in(draft.text.replace("\n", each("\n", "\r\n", "\r"))) == draft.asked
}
