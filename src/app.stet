// The state of the editor, and what the foreman can do to it. It knows nothing about the screen.
import ./example
import ./geometry { Point, distance, origin }
import ./job_settings { Setting, Years }
import ./proposal
import ./sketch { Sketch }

pub type Page = editor | comparison | help

// The sketch before a change, and the piece that the change rubbed out, if it did.
data Earlier { sketch: Frozen<Sketch>, erased: Size? }

pub type App {
  pub readonly sketch: Sketch,
  pub readonly cursor: Point = origin,
  // The piece of wood that the cursor points to. It's none only if there's no tree.
  pub readonly selected: Size? = none,
  // The piece at whose tip a branch has been started.
  anchor: Size? = none,
  earlier: List<Earlier> = [],
  // How many of those changes were made since the foreman last moved the cursor.
  changes_since_move: Size = 0,
  // Whether the sketch has been changed since it was opened, even if that was undone.
  pub readonly has_changed: Bool = false,
  pub page: Page = :editor,
  pub save_problem: Text? = none,
  // A reply to the last key.
  pub notice: Text = "",
}
  claim @has_changed or @earlier.is_empty()
  claim every method { @has_changed == (old @has_changed or @sketch != old @sketch) }

pub fn App.new(take sketch: Sketch) -> App {
  claim not result.has_changed

  App { selected: sketch.piece_at(origin), sketch }
}

pub fn App.move_cursor(edit self, right: Int, up: Int) {
  point = @cursor.stepped(right, up)
  @move_to(point, @sketch.piece_at(point))
}

// Every key that only moves goes through here. An edit may shift the cursor, but that's no move.
fn App.move_to(edit self, point: Point, piece: Size?) {
  if point != @cursor or piece != @selected { @changes_since_move = 0 }
  @cursor = point
  @selected = piece
}

fn App.point_at(edit self, point: Point) {
  @cursor = point
  @selected = @sketch.piece_at(point)
}

// Every edit of the sketch goes through here, so that it can be undone.
fn App.change(edit self, apply: fn(edit Sketch), erased: Size? = none) {
  before = Frozen.of(@sketch)
  apply(edit @sketch)
  if @sketch == before.value { return }

  @earlier.push(Earlier { sketch: before, erased })
  @changes_since_move += 1
  @has_changed = true
}

pub fn App.undo(edit self) {
  before = @earlier.pop() else return @notice.add("There's nothing to undo.")
  @sketch = before.sketch.value
  @anchor = none
  has_moved = @changes_since_move == 0
  if not has_moved { @changes_since_move -= 1 }

  if before.erased is some(limb) {
    if not has_moved { return @select(limb) }
    @selected = @selected.map(piece => @sketch.wood.left_after_erasing(limb)[piece])
  }

  if not (@selected is some(piece) and piece < @sketch.wood.size()) { @point_at(@cursor) }
}

// Returns where the branch that's being drawn begins. Until there's a trunk, that's the ground.
pub fn App.branch_start(self) -> Point? {
  if @sketch.wood.size() == 0 { return origin }
  @sketch.wood.pieces[try @anchor].tip
}

// Starts a branch at the nearer end of the selected piece, but not on the ground. That piece stays
// selected, in case the branch is canceled.
pub fn App.start_branch(edit self) {
  selected = @selected else return
  piece = @sketch.wood.pieces[selected]
  is_base_nearer = distance(@sketch.wood.base(selected), @cursor) < distance(piece.tip, @cursor)
  anchor = if is_base_nearer { piece.parent else selected } else { selected }
  @anchor = anchor
  @cursor = @sketch.wood.pieces[anchor].tip
}

// Ends the branch at the cursor. With `forks`, another one is started from the same joint.
pub fn App.end_branch(edit self, forks: Bool) {
  start = @branch_start() else return
  if start == @cursor { return @notice.add("Move to where the branch ends first.") }

  (anchor, end) = (@anchor, @cursor)
  @change((edit draft) => draft.grow(anchor, end))
  if forks and anchor is not none { return @point_at(start) }

  @anchor = none
  @selected = @sketch.wood.size() - 1
}

// This does nothing once there's a tree, or wires, that it would replace.
pub fn App.load_example(edit self) {
  if not @sketch.is_blank() { return }

  var job = example.street_tree()
  job.settings = @sketch.settings
  @change((edit draft) => draft = copy job)
  @point_at(@cursor)
}

pub fn App.cancel_branch(edit self) { @anchor = none }

const whole_tree_is_gone = "Rubbed out the whole tree. u brings it back."

pub fn App.erase(edit self) {
  // The whole tree never goes without a word.
  claim if @sketch.wood.pieces.is_empty() and not (old @sketch.wood.pieces).is_empty() {
    @notice == whole_tree_is_gone
  } else {
    @notice == old @notice
  }

  selected = @selected else return
  base = @sketch.wood.base(selected)
  @change((edit draft) => draft.erase(selected), erased: selected)
  @point_at(base)
  if @sketch.wood.size() == 0 { @notice = whole_tree_is_gone }
}

fn App.select(edit self, piece: Size) {
  @selected = piece
  @cursor = @sketch.wood.base(piece)
}

pub fn App.slide_inward(edit self) {
  selected = @selected else return
  @slide_to(@sketch.wood.pieces[selected].parent else selected)
}

pub fn App.slide_outward(edit self) {
  selected = @selected else return
  @slide_to(@sketch.wood.first_child(selected) else selected)
}

fn App.slide_to(edit self, piece: Size) {
  joint = @sketch.wood.base(piece)
  if piece == @selected and joint == @cursor { return }
  @move_to(joint, @sketch.cut_beside(piece) else piece)
}

// Goes around the limbs at every fork and the cuts between them. A fork's limbs come together.
pub fn App.hop(edit self, is_backward: Bool) {
  selected = @selected else return
  wood = @sketch.wood
  var stops = wood.limbs() + @sketch.cuts + [selected]
  stops.sort_by(piece => (wood.pieces[piece].parent else 0, piece))
  stops.dedup()
  here = stops.find(selected) else panic("the selected piece was added to the stops")
  next = stops[(here + if is_backward { -1 } else { 1 }).floor_mod(stops.size)]
  @move_to(wood.base(next), next)
}

pub fn App.toggle_cut(edit self) {
  selected = @selected else return
  @change((edit draft) => draft.toggle_cut(selected))
  @select(selected)
}

pub fn App.clear_cuts(edit self) { @change((edit draft) => draft.clear_cuts()) }

const no_cuts_will_do = "No cuts at suitable forks can clear the wires. "
  + "The trunk is too close, or no limb that's big enough would be left."

// With `keeps_cuts`, the proposed cuts are added to those in the sketch, and don't replace them.
pub fn App.propose_cuts(edit self, keeps_cuts: Bool) {
  // The sketch gets just the proposed cuts, or else the foreman is told that none will do.
  claim identical(@sketch.wood, old @sketch.wood)
    and @sketch.wires == old @sketch.wires
    and @sketch.settings == old @sketch.settings
  claim if @sketch.wires.all(wire => wire.kind is :cable) {
    @sketch.cuts == old @sketch.cuts
  } else {
    given: [Size] = if keeps_cuts { old @sketch.cuts } else { [] }
    match proposal.propose(@sketch.wood, given, @sketch.zones(), @sketch.settings) {
      some(plan) => @sketch.cuts == given + plan.cuts
      none => @sketch.cuts == old @sketch.cuts and @notice == no_cuts_will_do
    }
  }

  // `S` never takes back a cut, so wood that was falling still falls.
  claim if keeps_cuts {
    (every cut in old @sketch.cuts { @sketch.cuts.has(cut) })
      and every piece in 0..@sketch.wood.pieces.size {
        not @sketch.wood.falls(piece, old @sketch.cuts) or @sketch.wood.falls(piece, @sketch.cuts)
      }
  }

  // Nor does it reorder the cuts, so it's a change only if it adds one.
  claim if keeps_cuts and @sketch.cuts.size == (old @sketch.cuts).size { @sketch == old @sketch }

  if @sketch.wires.is_empty() { return @notice.add("Place a wire first, with w.") }
  if @sketch.zones().is_empty() {
    return @notice.add("Cables need no clearance, so no cuts are proposed.")
  }

  given_count = @sketch.given_cuts(keeps_cuts).size
  var lasts: Years? = none
  @change((edit draft) => lasts = draft.propose_cuts(keeps_cuts))
  years = lasts else {
    @notice = no_cuts_will_do
    return
  }

  added = @sketch.cuts.size - given_count
  @notice = if years < @sketch.settings.years_wanted {
    wanted = @sketch.settings.value_text(:years_wanted)
    "No suitable forks give {wanted}, so the tree will need an earlier visit."
  } else if added == 0 {
    if keeps_cuts { "No more cuts are needed." } else { "No cuts are needed." }
  } else {
    verb = if keeps_cuts { "Added" } else { "Proposed" }
    "{verb} {added.with_noun("cut at a fork", "cuts at forks")}."
  }
}

// In a sketch with no cuts, `S` makes just the cuts that `s` makes. A claim can't make calls that
// edit, so this function makes them. Nothing calls it.
pub fn both_keys_agree_without_cuts(app: App) -> Bool {
  require app.sketch.cuts.is_empty()

  claim result

  var replacing = copy app, keeping = copy app
  replacing.propose_cuts(keeps_cuts: false)
  keeping.propose_cuts(keeps_cuts: true)
  keeping.sketch.cuts == replacing.sketch.cuts
}

// `S` straight after `s` or `S` adds nothing. The exception is an `s` that gave up, since that
// leaves the trial cuts, which `S` may then add to.
pub fn a_second_proposal_adds_nothing(app: App, keeps_cuts: Bool) -> Bool {
  claim result

  var first = copy app
  first.propose_cuts(keeps_cuts)
  var second = copy first
  second.propose_cuts(keeps_cuts: true)
  proof proposal.a_proposal_is_complete(
    app.sketch.wood,
    app.sketch.given_cuts(keeps_cuts),
    app.sketch.zones(),
    app.sketch.settings,
    first.sketch.cuts,
    second.sketch.cuts,
  )
  second.sketch.cuts == first.sketch.cuts or (not keeps_cuts and first.notice == no_cuts_will_do)
}

pub fn App.toggle_wire(edit self) {
  point = @cursor
  @change((edit draft) => draft.toggle_wire(point))
}

pub fn App.change_kind(edit self) {
  at = @sketch.wire_at(@cursor) else return @notice.add("Move to a wire first.")
  @change((edit draft) => draft.change_kind(at))
}

pub fn App.adjust(edit self, setting: Setting, steps: Int) {
  @change((edit draft) => draft.settings.adjust(setting, steps))
}
