// Sorts a page's characters into pieces. `find_pieces` lists every step of that, in order.

import ./bars_in_labels { place_bars_in_labels }
import ./draft { Draft }
import ./glyphs { arms_of }
import ./heads { head_at }
import ./joints { is_joint }
import ./joints_in_walls { place_joints_in_walls }
import ./markup { find_markup }
import ./pieces { Piece, Stroke, all_fit }
import ./plane { Page, Plane, Spot, filled_like, has_same_shape }
import ./runs { Run, Verdict, judge_bars, judge_hyphens }
import ./trees/bars_in_names { place_bars_in_names }
import ./trees/branches { find_branches }
import ./trees/names { place_names }
import ./trees/trees { place_trees }

// `chars` is `typed` with its rules of equals signs drawn.
pub fn find_pieces(chars: Page, typed: Page) -> Plane<Piece> {
  claim never panics
  claim all_fit(chars, result)

  branches = find_branches(chars)
  var draft = Draft(chars, branches, guess_pieces(chars, typed))
  place_names(edit draft)

  // Some of those names start with a wall's plus sign, which a trunk may pass through.
  place_joints_in_walls(edit draft)

  // A trunk mustn't run on through a bar in a name, so those are settled before any is followed.
  place_bars_in_names(edit draft)
  place_trees(edit draft)

  // Markup stays typed whatever it looked like, and so it makes no box around a label's bars.
  place_markup(edit draft)
  place_bars_in_labels(edit draft)

  // Any step may have found the line behind an arrowhead to be text, or to turn away.
  drop_heads_without_lines(edit draft)
  draft.into_pieces()
}

// Judges each mark or run by the characters around it. Later steps correct that.
fn guess_pieces(chars: Page, typed: Page) -> Plane<Piece> {
  claim never panics
  claim all_fit(chars, result)

  var pieces = filled_like(chars, Piece.text)
  chars.each((spot, char) => {
    invariant all_fit(chars, pieces)

    if char == ' ' { return }  // Blanks are the commonest character, and need no judging.
    prove pieces.contains(spot)
    if char == '-' and Run.starting_at(chars, spot, :right) is some(run) {
      place_run(edit pieces, run, judge_hyphens(chars, run))
    } else if char == '|' and Run.starting_at(chars, spot, :down) is some(run) {
      place_run(edit pieces, run, judge_bars(chars, run))
    } else if char == '═' and typed.at(spot) == '=' {
      pieces.set(spot, :stroke(Stroke { axis: :horizontal, is_certain: true }))
    } else if not arms_of(char).is_empty() {
      pieces.set(spot, :drawn(arms_of(char)))
    } else if is_joint(chars, spot) {
      pieces.set(spot, :joint)
    } else if head_at(chars, spot) is some(direction) {
      pieces.set(spot, :head(direction))
    }
  })

  pieces
}

fn place_run(edit pieces: Plane<Piece>, run: Run, verdict: Verdict) {
  proved require run.heading is :right | :down and pieces.contains(run.first)
  proved require every spot: Spot {
    if run.covers(spot) { pieces.contains(spot) }
  }

  spec stroke_piece =
    Piece.stroke(Stroke { axis: run.heading.axis, is_certain: verdict == :certain })
  claim never panics
  claim has_same_shape(old pieces, pieces) and pieces.margin == old pieces.margin
  claim every spot: Spot {
    pieces.at(spot) == (old pieces).at(spot)
      or (verdict != :punctuation and pieces.at(spot) == stroke_piece and run.covers(spot))
  }

  if verdict == :punctuation { return }
  stroke = Stroke { axis: run.heading.axis, is_certain: verdict == :certain }
  for distance in 0..run.length {
    pieces.set(run.first.step(run.heading, distance), :stroke(stroke))
  }
}

// A tree may still hang from a name that's in markup.
fn place_markup(edit draft: Draft) {
  for spot in find_markup(draft.chars) {
    if draft.pieces.at(spot) is not :parent { draft.place(spot, :text) }
  }
}

fn drop_heads_without_lines(edit draft: Draft) {
  draft.chars.each((spot, _) => {
    if draft.pieces.at(spot) is :head(heading)
        and not draft.pieces.at(spot.step(heading.opposite())).reaches(heading) {
      draft.place(spot, :text)
    }
  })
}
