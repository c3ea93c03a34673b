fn found_in(text: Str) -> Text { names_in(text).join(" ") }

test found_in {
  "@compiler"                                => "compiler"
  "cc @Layout, (@web-gpu) and @layout."      => "layout web-gpu"
  "über—@compiler-- why?"                    => "compiler"
  "ann@compiler.example https://example.com/@compiler" => ""
  "@ @- @compiler_old"                       => ""
  "> @compiler, why?\nAsk @layout"           => "layout"
  "`@media` and ``a ` @page`` break @layout" => "layout"
  "```css\n@media print\n```\n@layout"       => "layout"
  "```@media``` @css\n@layout"               => "css layout"
  "it`s slow, @compiler"                     => "compiler"
}

test "any team can be mentioned" (name: Slug) { expect names_in("Ask @{name}.") == [name] }

test "only names that are in the text are found" (pieces: List<(Text, Bool)>) {
  text = pieces.map(((piece, is_code)) => if is_code { "`{piece}" } else { " @{piece}" }).join("")
  expect names_in(text).all(name => text.lower_ascii().contains(name))
}

test "a mention after code is found, and one inside it isn't" {
  text = each(
    "1. ```css\n   @media print\n   ```\n\n@layout, why?",
    "````md\n```css\n@media print\n```\n````\n@layout",
    "````\n```\n````\n@layout",
    "```\n@media print```\n@layout",
    "Try ```css\n@media print\n```\n@layout",
    "`a\n@media` breaks @layout in `b`",
    "`a `` b` breaks @layout in `c`",
    "- > @media\n\n@layout",
  )

  expect found_in(text) == "layout"
}
