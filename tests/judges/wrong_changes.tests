// Says what each mark may become, by looking only at the pages before and after.

import ../helpers/pages { Pages, Side }

pub fn wrong_changes(pages: Pages) -> List<Text> {
  pages.changes().filter_map(place => {
    (was, now) = (pages.before.at(place), pages.after.at(place))
    if may_become(was, now) { none } else { "{was} became {now}, at {place}" }
  })
}

fn may_become(was: Str, now: Str) -> Bool {
  is_line = Side.all.any(side => side.with_arm.contains(now))
  match was {
    "v" | "V" => now == "▼"
    "^" => now == "▲"
    "<" => now == "◄"
    ">" => now == "►"
    "-" | "|" | "+" | "." | "," | "'" | "`" | "/" | "\\" => is_line
    // What's drawn already changes only to meet a new line.
    else => Side.all.any(side => side.with_arm.contains(was))
      and Side.all.any(side => side.with_arm.contains(now) and not side.with_arm.contains(was))
  }
}
