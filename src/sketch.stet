// All that the foreman has drawn and chosen for one job.
import ./geometry { Point }
import ./tree { Tree }

pub type Sketch { pub readonly wood: Tree = Tree.new() }

pub fn Sketch.new() -> Sketch { Sketch {} }

pub fn Sketch.grow(edit self, parent: Size?, to: Point) { @wood.grow(parent, to) }
