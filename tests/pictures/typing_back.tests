import redraw { to_typed }
import ../helpers/expectations { expect_typed }

test "every style of box is typed the same way, unless it's double" {
  drawn =
    each("┌─┬─┐\n│a│b│\n├─┼─┤\n└─┴─┘", "┏━┳━┓\n┃a┃b┃\n┣━╋━┫\n┗━┻━┛", "╭┄┬╌╮\n┆a╎b┊\n├┈┼─┤\n╰─┴─╯")
  expect to_typed(drawn) == "+-+-+\n|a|b|\n+-+-+\n+-+-+"
}

test "a double rule is typed with equals signs" {
  picture = """
    ╒═════╤═════╕ ¦ +=====+=====+
    │ in  │ out │ ¦ | in  | out |
    ╞═════╪═════╡ ¦ +=====+=====+
    │ 0   │ 1   │ ¦ | 0   | 1   |
    └─────┴─────┘ ¦ +-----+-----+
    """
  expect_typed(picture, :plain)
  expect to_typed("╔═╤═╗\n║a│b║\n╟─┼─╢\n╚═╧═╝") == "+=+=+\n|a|b|\n+-+-+\n+=+=+"
}

test "an arrowhead on a line is typed" {
  expect to_typed("a ◄──► b ◀─▶ c ←─→ d") == "a <--> b <-> c <-> d"
  expect to_typed("日▲\n\t│\n  ▼", tab_width: 2) == "日^\n\t|\n  v"
}

test "an arrow in a label isn't typed" {
  label = each("▲ 5%", "a → b", "► play", "café — 日本語", "")
  expect to_typed("│ {label} │") == "| {label} |"
}

test "half a line is typed as a plus sign, and diagonals stay" {
  (rising, falling, crossed) = ("\u{2571}", "\u{2572}", "\u{2573}")
  expect to_typed("╶─╴ ╷ {rising} {crossed}\n    ╵ {falling}")
    == "+-+ + {rising} {crossed}\n    + {falling}"
}
