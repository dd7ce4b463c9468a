import ../helpers/expectations { expect_redrawn, expect_round_trip, expect_typed, expect_unchanged }

fn expect_arrows(text: Str) { expectations.expect_arrows(text, :markdown) }

test "only diagram blocks are redrawn" {
  picture = """
    Use `a --> b` here. ¦ Use `a --> b` here.
                        ¦
    ```graph            ¦ ```graph
    A --> B             ¦ A --> B
    ```                 ¦ ```
                        ¦
    ~~~ Text            ¦ ~~~ Text
    A --> B             ¦ A ──► B
    ~~~                 ¦ ~~~
                        ¦
        app             ¦     app
        `-- src         ¦     └── src
    """
  expect_redrawn(picture, kind: :markdown)
}

test "a short fence doesn't close a long one, and a block may never be closed" {
  picture = """
    ````        ¦ ````
    ```         ¦ ```
    a --> b     ¦ a ──► b
    ````        ¦ ````
    c --> d     ¦ c --> d
        e --> f ¦     e --> f
    ```         ¦ ```
    g --> h     ¦ g ──► h
    """
  expect_redrawn(picture, kind: :markdown)
}

test "a label's first word says whether its block is a diagram" {
  fence = each("```", "~~~")
  for label in ["", " ", "text", "TXT", " Plain", "ascii art", "text\tx"] {
    expect_arrows("{fence}{label}\n@\n{fence}\n%")
  }

  for label in ["c", "texts", "text,x", "sh text", "tex"] {
    expect_arrows("{fence}{label}\n%\n\n    %\n{fence}\n%")
  }
}

test "a fence has three marks, and no backtick after backticks" {
  expect_arrows("{each("``", "~~", "`~~", "```a```", "``` text `", "a ```")}\n%")
  expect_arrows("~~~ text `%`\n@")
}

test "only a bare fence of the same mark closes a block" {
  expect_arrows("```\n{each("~~~", "``` x", "``` ```", "``")}\n@\n`````\n%")
}

test "blanks and carriage returns around a fence don't count" {
  (before, after) = (each("", "  ", "\t", "        "), each("", " \t", "\r", " \r"))
  expect_arrows("{before}```text{after}\n@\n{before}```{after}\n%")
}

test "a byte order mark doesn't hide a fence" { expect_arrows("\u{feff}```\n@\n```\n%") }

test "an indented run is a block if it follows a blank row or starts the text" {
  expect_arrows("    @\n\t@\n   %\n    %\n\n\t@\n\n    @\n%")
  expect_arrows("%\n{each("", " ", "    ", "\t", "\r")}\n    @")
  expect_arrows("```\n```\n    %")
}

test "an indented fence is still a fence" {
  expect_arrows("    @\n    ```c\n    %\n    ```\n    %")
}

test "a fence after a list's marker opens a block, and never closes one" {
  picture = """
    - ```sh       ¦ - ```sh
      ls --> out  ¦   ls --> out
      ```         ¦   ```
                  ¦
    prose a --> b ¦ prose a --> b
                  ¦
    ```mermaid    ¦ ```mermaid
    A --> B       ¦ A --> B
    ```           ¦ ```
                  ¦
    1. ```        ¦ 1. ```
       c --> d    ¦    c ──► d
       - ```      ¦    - ```
       e --> f    ¦    e ──► f
       ```        ¦    ```
                  ¦
    g --> h       ¦ g --> h
    """
  expect_round_trip(picture, :markdown)
}

test "a block after a bullet that's never closed runs to the end of the text" {
  picture = """
    - ```         ¦ - ```
      a --> b     ¦   a ──► b
                  ¦
    prose c --> d ¦ prose c ──► d
    """
  expect_redrawn(picture, kind: :markdown)
}

test "a near miss has its place in the whole document, and prose causes none" {
  picture = """
    +---+  ¦ +---+
    | a  | ¦ | a  |
    ```    ¦ ```
    +---+  ¦ ┌───+
    | a  | ¦ │ a  |
    ```    ¦ ```
    """
  expect_redrawn(picture, "5:6 by 4:5", :markdown)
}

test "an HTML comment in the prose doesn't reach into a block" {
  expect_arrows("<!--\n\n    @\n-->")
}

test "a table in a diagram block stays as it is" {
  expect_unchanged("```\n| a | b |\n|---|---|\n| 1 | 2 |\n```", :markdown)
}

test "only diagram blocks are typed back" {
  picture = """
    a ──► b     ¦ a ──► b
    ```sh ──►   ¦ ```sh ──►
    a ──► b     ¦ a ──► b
    ```         ¦ ```
    ``` txt ──► ¦ ``` txt ──►
    a ──► b     ¦ a --> b
    ```         ¦ ```
                ¦
        app     ¦     app
        └── src ¦     `-- src
    """
  expect_typed(picture, :markdown)
}
