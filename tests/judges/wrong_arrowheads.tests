// Says where a new arrowhead may stand, by looking only at the pages before and after.

import ../helpers/pages { Pages, Place, Side, opposite, sideways }

pub fn wrong_arrowheads(pages: Pages) -> List<Text> {
  pages.changes().filter_map(place => {
    heading = try pages.after.pointing(place)
    if is_arrowhead(pages, place, heading) { return none }
    "{pages.before.at(place)} became an arrowhead, at {place}"
  })
}

fn is_arrowhead(pages: Pages, place: Place, heading: Side) -> Bool {
  Pages { before, after, .. } = pages
  behind = place.go(opposite(heading))

  // The shaft has to be drawn, and be more than the stub that the arrowhead itself would give it.
  if not after.is_met(place, opposite(heading)) or after.at(behind) is "╷" | "╵" { return false }
  if sideways.has(heading) { return true }

  is_in_border =
    sideways.all(side => before.at(place.go(side)) is "-" or before.is_met(place, side))
  stands_alone = sideways.all(side => before.at(place.go(side)) is " " | "|" | "│")
  is_in_sentence = sideways.all(
    side => before.at(place.go(side)) == " "
      and before.is_word(place.go(side, 2))
      and before.at(place.go(side, 2)) is not "v" | "V"
  )
  is_in_border or (stands_alone and not is_in_sentence)
}
