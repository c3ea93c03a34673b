// Which names a post's own words ask. markdown.tests has its code and quotes.

pub fn found_in(text: Str) -> Text { names_in(text).join(" ") }

test found_in {
  "@compiler"                           => "compiler"
  "cc @Layout, (@web-gpu) and @layout." => "layout web-gpu"
  "über—@compiler-- why?"               => "compiler"
  "ann@compiler.example https://example.com/@compiler" => ""
  "@ @- @compiler_old"                  => ""
}

test "any team can be mentioned" (name: Slug) { expect names_in("Ask @{name}.") == [name] }

test "only names that are in the text are found" (pieces: List<(Text, Bool)>) {
  text = pieces.map(((piece, is_code)) => if is_code { "`{piece}" } else { " @{piece}" }).join("")
  expect names_in(text).all(name => text.lower_ascii().contains(name))
}

test "a name that starts a path is plain text" {
  expect found_in(each("npm i @types/node", "@types/3d", "@Types/Élan")) == ""
  expect found_in(each("cc @types/ thanks", "@types/", "@types/请看")) == "types"
}

test "names may be joined by slashes, or put between underscores" {
  expect found_in("@compiler/@layout/@media") == "compiler layout media"
  expect found_in(each("_@compiler_", "__@compiler__", "@compiler/@types/node")) == "compiler"
  expect found_in("@ann/@compiler") == "ann compiler"
  expect found_in("@ann_b/@compiler") == "compiler"
}

test "underscores and slashes don't make a mention out of a word or a link" {
  expect found_in(each("snake_@compiler", "@media/core", "@/@media", "@_/@media")) == ""
  expect found_in("https://x.example/" + each("_@media", "@compiler/@layout")) == ""
}

// What may come before a name and its underscores, and whether it's still a mention.
table Opening  | text: Str            | counts: Bool {
  nothing      | ""                   | true
  space        | "cc "                | true
  bracket      | "("                  | true
  star         | "*"                  | true
  code         | "`a`"                | true
  chinese      | "请问"               | true
  word         | "snake"              | false
  accented     | "josé"               | false
  number       | "3"                  | false
  hyphen       | "a-"                 | false
  link         | "https://x.example/" | false
  package      | "@types/node/"       | false
  address      | "ann@media/"         | false
  name_in_code | "`@media`/"          | false
}

// What may come straight after a name, and whether it's still a mention.
pub table Ending | text: Str | counts: Bool {
  nothing        | ""        | true
  comma          | ",a"      | true
  slash          | "/"       | true
  two_slashes    | "//a"     | true
  slash_hyphen   | "/-a"     | true
  package        | "/node"   | false
  capital        | "/Node"   | false
  number         | "/3d"     | false
  accented       | "/élan"   | false
}

type Underscores = Int where 0 <= it <= 3

test "a row of names is asked or not by what's before it, and its last by what's after" (
  opening: Opening,
  row: List<(Underscores, Underscores)>,
  ending: Ending,
) {
  names = List.filled_by(row.size, at => "team-{at}")
  written =
    List.filled_by(row.size, at => "{"_".repeat(row[at].0)}@{names[at]}{"_".repeat(row[at].1)}")
  asked = names.filter(name => opening.counts and (ending.counts or name != names.last()))
  expect names_in("{opening.text}{written.join("/")}{ending.text}") == asked
}

test "a letter outside ASCII is part of its word" {
  expect found_in(each("josé", "jose\u{301}", "JOSÉ", "иван") + "@compiler.example") == ""
  expect found_in(each("@café", "@cafe\u{301}", "@web-équipe")) == ""
}

test "a mention needs no spaces among emoji, Chinese or Japanese" {
  expect found_in(each("⚠️@compiler🙏", "请问@compiler看看", "@compilerさん", "«@compiler»"))
    == "compiler"
}
