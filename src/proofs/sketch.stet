// Why wood that's too close stays so when the zones grow.
part of sketch

proof fn still_too_close(
  wire: Wire,
  line: Segment,
  before: Settings,
  after: Settings,
  less: Size,
  more: Size,
) {
  require after.has_zones_as_large_as(before), less <= more

  claim if wire.is_too_close(line, less, before) { wire.is_too_close(line, more, after) }

  base = wire.place()
  geometry.taller_takes_in_more(
    line,
    geometry.Upright { base, height: before.overhang.inches },
    geometry.Upright { base, height: after.overhang.inches },
    before.clearance + less,
    after.clearance + more,
  )
  geometry.farther_takes_in_more(
    line,
    base,
    before.secondary_clearance + less,
    after.secondary_clearance + more,
  )
}

proof fn still_stands_within(before: Sketch, after: Sketch, less: Size, more: Size) {
  require after.wood == before.wood, after.cuts == before.cuts, after.wires == before.wires
  require after.settings.has_zones_as_large_as(before.settings), less <= more

  claim if before.stands_within(less) { after.stands_within(more) }

  prove every piece in 0..before.wood.pieces.size {
    every wire in before.wires {
      if wire.is_too_close(before.wood.line_of(piece), less, before.settings) {
        wire.is_too_close(before.wood.line_of(piece), more, after.settings)
      }
    }
  } by {
    still_too_close(wire, before.wood.line_of(piece), before.settings, after.settings, less, more)
  }
}
