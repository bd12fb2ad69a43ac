// No page test reaches every message, label and error, or sees a style, so these read the source.
import ./plain_story { count_linking_words }

const modules: [(Str, Str)] = embed "../src/"
const sheets: [(Str, Str)] = embed "../styles/"
const main_sheet: Str = embed "../style.css"
const frame: Str = embed "../index.html"

// A comment that follows code on its line counts as code, which errs on the safe side.
fn linking_lines(source: Str) -> List<Text> {
  code = source.lines().filter(line => not line.trim().starts_with("//"))
  code.filter(line => count_linking_words(line.replace(`\n`, " ")) > 0).map(line => line.trim())
}

fn without_comments(sheet: Str) -> Text {
  (before, rest) = sheet.cut_text("/*")
  after = rest?.cut_text("*/").1 else return sheet
  before + without_comments(after)
}

// tale.stet writes the links, and prose.stet looks for them.
test "only the tale's own links say because or so" {
  speakers = modules.filter(((name, source)) => {
    not name.ends_with(".tests") and not linking_lines(source).is_empty()
  })

  expect speakers.map(it => it.0) == ["prose.stet", "tale.stet"]
}

test "nor do the style sheets, or the page's title and description" {
  for (_, sheet) in sheets { expect linking_lines(without_comments(sheet)) == [] }
  expect linking_lines(without_comments(main_sheet)) == [] and linking_lines(frame) == []
}

test "the search finds either word in any text, and skips only comments" {
  expect linking_lines(`  <p>"It failed, so try again."</p>`).size == 1
  expect linking_lines(`show("No.\nBecause") // A note`).size == 1
  expect linking_lines("  // It's so.\nalso()") == []
  expect without_comments(`/* so */ a { content: "so" } /* b */`) == ` a { content: "so" } `
}

// The names that follow `prefix`, as `doomed` follows the dot in `.doomed .fluff`.
fn names_after(prefix: Str, source: Str) -> List<Text> {
  source.split_text(prefix).list()[1..].map(rest => {
    rest[..rest.bytes.find_where(it => it is not 'a'..='z' | '-') else rest.size]
  })
}

// Whether the style can then be seen is for test/red_preview.mjs.
test "a style answers to each class that a view switches on" {
  views = modules.filter(it => it.0.ends_with(".stet"))
  switched = views.flat_map(it => names_after(" class.", it.1))
  styled = sheets.flat_map(it => names_after(".", without_comments(it.1)))
  expect switched.has("doomed") and switched.filter(name => not styled.has(name)) == []
}
