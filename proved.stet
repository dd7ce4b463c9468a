// Laws about several calls. This file is only here for its proofs.

import ./redraw { TabWidth, to_drawn }

pub proof fn redrawing_again_changes_nothing(text: Str, tab_width: TabWidth) {
  claim if to_drawn(text, tab_width) returns once {
    if to_drawn(once.text, tab_width) returns twice { twice == once }
  }
}
