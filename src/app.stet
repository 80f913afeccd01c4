// The state of the editor, and what the foreman can do to it. It knows nothing about the screen.
part theorems/app

import ./cursor { Cursor }
import ./example
import ./geometry { Point, distance, origin }
import ./job_settings { Setting, Years }
import ./proposal
import ./sketch { Sketch }

pub type Page = editor | comparison | help

// What an undo goes back to: the sketch before a change, and how many moves had been made by then.
data Earlier { sketch: Frozen<Sketch>, move_count: Size, erasure: Erasure? = none }

// The limb that a change rubbed out, and the number that each other piece was given.
data Erasure { limb: Size, new_numbers: List<Size?> }

pub type App {
  pub readonly sketch: Sketch,
  pub readonly cursor: Cursor,
  // The piece at whose tip a branch has been started.
  anchor: Size? = none,
  earlier: List<Earlier> = [],
  // How many times the foreman has moved the cursor.
  move_count: Size = 0,
  // Whether the sketch has been changed since it was opened, even if that was undone.
  pub readonly has_changed: Bool = false,
  pub page: Page = :editor,
  pub save_problem: Text? = none,
  // A reply to the last key.
  pub notice: Text = "",
}
  claim @has_changed or @earlier.is_empty()
  claim every method { @has_changed == (old @has_changed or @sketch != old @sketch) }

pub fn App.new(take sketch: Sketch) -> App {
  claim not result.has_changed

  App { cursor: Cursor.at_point(sketch, origin), sketch }
}

pub fn App.step(edit self, right: Int, up: Int) { @move(@cursor.stepped(@sketch, right, up)) }

pub fn App.slide_inward(edit self) { @move(@cursor.slid_inward(@sketch)) }

pub fn App.slide_outward(edit self) { @move(@cursor.slid_outward(@sketch)) }

pub fn App.hop(edit self, is_backward: Bool) { @move(@cursor.hopped(@sketch, is_backward)) }

// Every key that only moves goes through here. An edit may shift the cursor, but that's no move.
fn App.move(edit self, to: Cursor) {
  if to != @cursor { @move_count += 1 }
  @cursor = to
}

// Every edit of the sketch goes through here, so that it can be undone.
fn App.change(edit self, apply: fn(edit Sketch)) {
  before = Frozen.of(@sketch)
  apply(edit @sketch)
  if @sketch == before.value { return }

  @earlier.push(Earlier { sketch: before, move_count: @move_count })
  @has_changed = true
}

pub fn App.undo(edit self) {
  before = @earlier.pop() else return @notice.add("There's nothing to undo.")
  @sketch = before.sketch.value
  @anchor = none

  has_moved = @move_count != before.move_count
  if before.erasure is some(erasure) and not has_moved {
    @cursor = Cursor.on_piece(@sketch.wood, erasure.limb)
  } else if @cursor.chosen is some(chosen) and before.number_of(chosen) is some(piece) {
    @cursor.chosen = piece
  } else {
    @cursor = Cursor.at_point(@sketch, @cursor.point)
  }
}

// Returns the number that a piece had before the change, or none if the change drew it.
fn Earlier.number_of(self, piece: Size) -> Size? {
  if @erasure is some(erasure) { return erasure.new_numbers.find(some(piece)) }
  if piece < @sketch.wood.size() { piece } else { none }
}

// Returns where the branch that's being drawn begins. Until there's a trunk, that's the ground.
pub fn App.branch_start(self) -> Point? {
  if @sketch.wood.size() == 0 { return origin }
  @sketch.wood.pieces[try @anchor].tip
}

// Starts a branch at the nearer end of the chosen piece, but not on the ground. That piece stays
// chosen, in case the branch is canceled.
pub fn App.start_branch(edit self) {
  chosen = @cursor.chosen else return
  (piece, point) = (@sketch.wood.pieces[chosen], @cursor.point)
  is_base_nearer = distance(@sketch.wood.base(chosen), point) < distance(piece.tip, point)
  anchor = if is_base_nearer { piece.parent else chosen } else { chosen }
  @anchor = anchor
  @cursor.point = @sketch.wood.pieces[anchor].tip
}

// Ends the branch at the cursor. With `forks`, another one is started from the same joint.
pub fn App.end_branch(edit self, forks: Bool) {
  start = @branch_start() else return
  if start == @cursor.point { return @notice.add("Move to where the branch ends first.") }

  (anchor, end) = (@anchor, @cursor.point)
  @change((edit draft) => draft.grow(anchor, end))
  if forks and anchor is not none {
    @cursor = Cursor.at_point(@sketch, start)
  } else {
    @anchor = none
    @cursor.chosen = @sketch.wood.size() - 1
  }
}

// This does nothing once there's a tree, or wires, that it would replace.
pub fn App.load_example(edit self) {
  if not @sketch.is_blank() { return }

  var job = example.street_tree()
  job.settings = @sketch.settings
  @change((edit draft) => draft = copy job)
  @cursor = Cursor.at_point(@sketch, @cursor.point)
}

pub fn App.cancel_branch(edit self) { @anchor = none }

const whole_tree_is_gone = "Rubbed out the whole tree. u brings it back."

pub fn App.erase(edit self) {
  // The whole tree never goes without a word.
  claim if @sketch.wood.pieces.is_empty() and not (old @sketch.wood.pieces).is_empty() {
    @notice == whole_tree_is_gone
  } else {
    @notice == old @notice
  }

  chosen = @cursor.chosen else return
  base = @sketch.wood.base(chosen)
  var new_numbers = List<Size?>()
  @change((edit draft) => new_numbers = draft.erase(chosen))
  @earlier[@earlier.size - 1].erasure = Erasure { limb: chosen, new_numbers }
  @cursor = Cursor.at_point(@sketch, base)
  if @sketch.wood.size() == 0 { @notice = whole_tree_is_gone }
}

pub fn App.toggle_cut(edit self) {
  chosen = @cursor.chosen else return
  @change((edit draft) => draft.toggle_cut(chosen))
  @cursor = Cursor.on_piece(@sketch.wood, chosen)
}

pub fn App.clear_cuts(edit self) { @change((edit draft) => draft.clear_cuts()) }

const no_cuts_will_do = "No cuts at suitable forks can clear the wires. "
  + "The trunk is too close, or no limb that's big enough would be left."

// With `keeps_cuts`, the proposed cuts are added to those in the sketch, and don't replace them.
pub fn App.propose_cuts(edit self, keeps_cuts: Bool) {
  // The sketch gets just the proposed cuts, or else the foreman is told that none will do.
  claim identical(@sketch.wood, old @sketch.wood)
    and @sketch.wires == old @sketch.wires
    and @sketch.settings == old @sketch.settings
  claim if @sketch.wires.all(wire => wire.kind is :cable) {
    @sketch.cuts == old @sketch.cuts
  } else {
    given: [Size] = if keeps_cuts { old @sketch.cuts } else { [] }
    match proposal.propose(@sketch.wood, given, @sketch.zones(), @sketch.settings) {
      some(plan) => @sketch.cuts == given + plan.cuts
      none => @sketch.cuts == old @sketch.cuts and @notice == no_cuts_will_do
    }
  }

  // `S` never takes back a cut, so wood that was falling still falls.
  claim if keeps_cuts {
    (every cut in old @sketch.cuts { @sketch.cuts.has(cut) })
      and every piece in 0..@sketch.wood.pieces.size {
        not @sketch.wood.falls(piece, old @sketch.cuts) or @sketch.wood.falls(piece, @sketch.cuts)
      }
  }

  // Nor does it reorder the cuts, so it's a change only if it adds one.
  claim if keeps_cuts and @sketch.cuts.size == (old @sketch.cuts).size { @sketch == old @sketch }

  if @sketch.wires.is_empty() { return @notice.add("Place a wire first, with w.") }
  if @sketch.zones().is_empty() {
    return @notice.add("Cables need no clearance, so no cuts are proposed.")
  }

  given_count = @sketch.given_cuts(keeps_cuts).size
  var lasts: Years? = none
  @change((edit draft) => lasts = draft.propose_cuts(keeps_cuts))
  years = lasts else {
    @notice = no_cuts_will_do
    return
  }

  added = @sketch.cuts.size - given_count
  @notice = if years < @sketch.settings.years_wanted {
    wanted = @sketch.settings.value_text(:years_wanted)
    "No suitable forks give {wanted}, so the tree will need an earlier visit."
  } else if added == 0 {
    if keeps_cuts { "No more cuts are needed." } else { "No cuts are needed." }
  } else {
    verb = if keeps_cuts { "Added" } else { "Proposed" }
    "{verb} {added.with_noun("cut at a fork", "cuts at forks")}."
  }
}

pub fn App.toggle_wire(edit self) {
  point = @cursor.point
  @change((edit draft) => draft.toggle_wire(point))
}

pub fn App.change_kind(edit self) {
  at = @sketch.wire_at(@cursor.point) else return @notice.add("Move to a wire first.")
  @change((edit draft) => draft.change_kind(at))
}

pub fn App.adjust(edit self, setting: Setting, steps: Int) {
  @change((edit draft) => draft.settings.adjust(setting, steps))
}
