// Says which lines should be double, by looking only at the pages before and after.

import ../helpers/pages { Page, sideways }
import ../helpers/rows { undoubled }

// An equals sign is drawn double, and so is a junction that has an arm to it. Nothing else is,
// unless it carries a double line on.
pub fn wrong_styles(before: Page, after: Page) -> List<Text> {
  before.places().filter_map(place => {
    (was, now) = (before.at(place), after.at(place))
    if was == now or (was, now) is ("-", "─") | ("|", "│") { return none }
    arms = sideways.filter(side => side.with_arm.contains(undoubled(now)))
    is_right = if is_double(now) {
      was == "=" or arms.any(side => is_double(after.at(place.go(side))))
    } else {
      was != "="
        and not arms.any(
          side => before.at(place.go(side)) == "=" and after.at(place.go(side)) == "═"
        )
    }

    if is_right { none } else { "{was} has the wrong style, at {place}" }
  })
}

fn is_double(cell: Str) -> Bool { undoubled(cell) != cell }
