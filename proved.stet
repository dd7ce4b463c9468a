// Laws about several calls. This file is only here for its proofs.

import ./redraw { Kind, TabWidth, to_drawn }

pub proof fn redrawing_again_changes_nothing(text: Str, tab_width: TabWidth, kind: Kind) {
  claim if to_drawn(text, tab_width, kind) returns once {
    if to_drawn(once.text, tab_width, kind) returns twice {
      twice.text == once.text and (kind is :source(_) or twice == once)
    }
  }
}
