// A caption above a figure is like a tree's root, but only a tree reaches up to it.

import redraw { to_drawn }

// Expects that a caption changes nothing in the figure's drawing, apart from its first mark.
fn expect_captioned(figure: Str, is_joined: Bool) {
  margin = each("", "// ")
  text = margin + figure.replace("\n", "\n{margin}")
  alone = to_drawn(text).text
  expected = if is_joined { "{margin}├{alone.trim_prefix("{margin}┌")}" } else { alone }
  expect to_drawn("{margin}Caption\n{text}").text == "{margin}Caption\n{expected}"
}

test "a caption makes no difference to a figure that isn't a tree" {
  figure = each(
    "#-----#\n| a-b |\n#-----#",
    "#-- Title --#\n|-id: int   |\n#-- foot ---#",
    "#-Title-+\n|-id    |\n`-------'",
    "#-- a --+-- b --+\n|       |       |\n#-- c --+-- d --+ note",
    "#---+ note\n|   |\n#---+ note",
    "#---+--> a\n|   |\n#---+--> b",
    "#---+--> a\n| a | note\n#---+--> b",
    "#---+--> a\n|   +--> b\n|   |\n#---+",
    "#-- Title --+--> a\n|           |\n#-----------+",
    "#-- a|b --#\n|         |\n#---------#",
    "#-- Title --+\n|           |\n+-----------+\n|\n`-- a",
    "#---- +\n|     |\n#---- +",
    "#-- Title ---- +\n|              |\n#--------------+",
    "#---|--> a\n|   |\n#----",
    "#-- Title --#",
    "    #-- a\nx --+\n    +-- b",
  )
  expect_captioned(figure.replace("#", each("+", "|")), is_joined: false)
}

test "if a trunk doesn't end in a branch, only a bar reaches up to the caption" {
  figure = each(
    "#-- Title\n| text\n#--------",
    "#---- minute\n| #-- hour\n| |\n5 4",
    "#-- a\n#-- b\n|",
    "#-- a\n#-- b\n|\nv",
    "#-- a\nv",
    "#-- Title\n|- item |",
    "#-- a\n|\nv\n+-- b",
    "#-- a\n|\n+---+\n| b |\n+---+",
    "#--+-- a\n|  `-- b\n#--+-- c\n|  `-- d\n|",
  )
  mark = each("+", "|")
  expect_captioned(figure.replace("#", mark), is_joined: mark == "|")
}
