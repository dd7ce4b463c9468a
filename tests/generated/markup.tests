// Builds the markup that documents are full of, which has to stay as it is.

import random
import redraw { to_drawn }
import unicode
import ../helpers/choices { pick }
import ../helpers/expectations { expect_unchanged }

const margins: List<Text> = [
  "", "  ", "\t", "> ", "> > ", "// ", "/// ", "//! ", "# ", " * ", "; ", "% ", "-- ",
]

const sentences: List<Text> = [
  "Sizes:", "## C++ options", "1 + 2", "Use --all or -v", "wait --- what", "cat a | sort", "a || b",
  "x+-y", "2027-01-09", "日本",
]

const cells: List<Text> = ["a", "name", "a-b", "--all", "1 + 2", "a --> b", "v", "✓", "日本"]

fn underlined(heading: Str) -> List<Text> { [heading, "-".repeat(unicode.display_width(heading))] }

fn with_margin(rows: [Text], margin: Str) -> Text { rows.map(row => margin + row).join("\n") }

// Returns the rows of a table with two to four columns, whose header may be blank.
fn markdown_table(edit rng: random.Rng) -> List<Text> {
  (columns, width, has_edges) = (2 + rng.below(3), 1 + rng.below(8), rng.below(3) > 0)
  headings: List<Text> = if has_edges { ["name", "", "✓"] } else { ["name"] }
  (heading, hyphens) = (pick(edit rng, headings), "-".repeat(width))
  rule = pick(edit rng, ["-{hyphens}-", " {hyphens} ", ":{hyphens}-", ":{hyphens}:"])
  rows = [List.filled(columns, " {heading.pad_end(width)} "), List.filled(columns, rule)]
  var lines = rows.map(row => row.join("|"))
  for _ in 0..=rng.below(3) {
    lines.push(List.filled_by(columns, _ => " {pick(edit rng, cells).pad_end(width)} ").join("|"))
  }

  if has_edges { lines.map(line => "|{line}|") } else { lines }
}

test "a Markdown table stays as it is, under any sentence and after any margin" (seed: u32) {
  var rng = random.new(seed)
  for sentence in sentences {
    above: List<Text> = [" ".repeat(rng.below(8)) + sentence]
    expect_unchanged(with_margin(above + markdown_table(edit rng), pick(edit rng, margins)))
  }

  rows = underlined("Options") + markdown_table(edit rng)
  expect_unchanged(with_margin(rows, pick(edit rng, margins)))
}

test "an underlined heading stays as it is, after any margin and whatever follows it" {
  // With a bar in it, it could be the first row of a table that has columns.
  heading = underlined(each(sentences.filter(sentence => not sentence.has('|'))))
  margin = each(margins)
  below =
    each("", "text", "|-- a\n`-- b", "+-- a\n+-- b", "+--+\n|  |\n+--+", "  |\n  v", "| a\n| b")
  drawn = to_drawn(with_margin(heading + below.lines().map(row => "{row}"), margin)).text
  expect drawn.lines()[..2].join("\n") == with_margin(heading, margin)
}

test "a heading stays as it is between two rules of any length" {
  rule = "-".repeat(each(1..12))
  expect_unchanged(with_margin([rule, "Heading", rule], each(margins)))
}
