// A slow, plain reading of source code and Markdown, which uses none of the package's code.

import redraw { Kind, Syntax }

// A comment, a string or a block, cut into its marks and its inside. Other text has no `what`.
pub data Part { what: Str = "", open: Str = "", inside: Str, close: Str = "" }

pub fn Part.whole(self) -> Text { "{@open}{@inside}{@close}" }

pub fn Part.may_change(self) -> Bool { @what is "row" | "pair" | "fenced" | "indented" }

pub fn read_parts(text: Str, kind: Kind) -> List<Part> {
  var parts = List<Part>(), at = 0
  while at < text.size {
    part = match kind {
      :plain => panic("plain text has no parts")
      :source(syntax) => source_part(text[at..], syntax)
      :markdown => markdown_part(text[..at], text[at..])
    }

    at += part.whole().size
    parts.push(part)
  }

  parts
}

fn source_part(text: Str, syntax: Syntax) -> Part {
  var best = Part { inside: text.first_chars(1) }, longest = 0
  for mark in syntax.row_comments {
    if mark.size <= longest or not text.starts_with(mark) { continue }
    var size = mark.size
    last = mark[mark.first_chars(mark.char_count() - 1).size..]
    while text[size..].starts_with(last) { size += last.size }
    best = Part { what: "row", open: text[..size], inside: text[size..].cut('\n').0 }
    longest = mark.size
  }

  for pair in syntax.enclosed_comments {
    if pair.open.size <= longest or pair.close == "" or not text.starts_with(pair.open) { continue }
    best = closed_part("pair", text, pair.open.size, pair.close, true, false)
    longest = pair.open.size
  }

  for quote in syntax.quotes {
    if quote.mark.size <= longest or not text.starts_with(quote.mark) { continue }
    longest = quote.mark.size
    best = closed_part("string", text, longest, quote.mark, quote.spans_rows, quote.has_escapes)
  }

  best
}

fn closed_part(what: Str, text: Str, start: Int, close: Str, spans: Bool, escapes: Bool) -> Part {
  var at = start
  loop {
    rest = text[at..]
    part = Part { what, open: text[..start], inside: text[start..at] }
    if rest.starts_with(close) { return Part { ..part, close: rest[..close.size] } }
    if rest == "" or (rest[0] == '\n' and not spans) { return part }
    count = if not escapes or rest[0] != '\\' {
      1
    } else if rest.starts_with("\\\r\n") {
      3
    } else {
      2
    }

    at += rest.first_chars(count).size
  }
}

fn markdown_part(before: Str, text: Str) -> Part {
  rows = text.split_inclusive('\n')
  if fence(after_markers(rows[0])) is some((marks, label)) {
    length = rows[1..].find_where(row => closes(row, marks)) else rows.size - 1
    end = rows[..=length].sum(row => row.size)
    is_diagram =
      (label.words().first() else "").lower_ascii() is "" | "text" | "txt" | "plain" | "ascii"
    return Part {
      what: if is_diagram { "fenced" } else { "sample" },
      open: rows[0],
      inside: text[rows[0].size..end],
      close: rows.get(length + 1) else "",
    }
  }

  length = rows.find_where(row => not is_indented(row) or fence(after_markers(row)) is not none)
    else rows.size
  follows_blank = before.split_inclusive('\n').last()?.is_blank() else true
  if length == 0 or not follows_blank { return Part { inside: rows[0] } }
  Part { what: "indented", inside: text[..rows[..length].sum(row => row.size)] }
}

fn is_indented(row: Str) -> Bool { row.starts_with("    ") or row.starts_with("\t") }

fn closes(row: Str, marks: Str) -> Bool {
  fence(row) is some((others, label)) and label == "" and others.starts_with(marks)
}

// Returns what follows the row's list markers.
fn after_markers(row: Str) -> Str {
  var rest = row.trim_start()
  while rest.words().first() is some(word) and is_marker(word) {
    rest = rest[word.size..].trim_start()
  }

  rest
}

fn is_marker(word: Str) -> Bool {
  end = word.trim_start_chars(ascii_set("0123456789"))
  if end == word { word is "-" | "*" | "+" } else { end is "." | ")" }
}

// Returns its marks and its label.
fn fence(row: Str) -> (Str, Str)? {
  bare = row.trim()
  label = if bare.starts_with("```") {
    bare.trim_start_chars("`")
  } else if bare.starts_with("~~~") {
    bare.trim_start_chars("~")
  } else {
    return none
  }

  if bare[0] == '`' and label.has('`') { none } else { (bare[..bare.size - label.size], label) }
}
