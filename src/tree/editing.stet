// Drawing wood, and rubbing it out.
part of tree

// The earlier wood is where it was, and the rest is one chain from the tip of `parent` to `to`.
pub spec fn Tree.has_grown_from(self, earlier: Tree, parent: Size?, to: Point) -> Bool {
  first = earlier.pieces.size
  @pieces.size > first
    and (every piece in 0..first { @pieces[piece] == earlier.pieces[piece] })
    and @pieces[first].parent == parent
    and (every piece in first + 1..@pieces.size { @parent_of(piece) == piece - 1 })
    and @joint(@pieces.size - 1) == to
}

// Draws a straight branch from the tip of `parent`. The trunk has none, and has to come first.
pub fn Tree.grow(edit self, parent: Size?, to: Point) {
  require if parent is some(piece) { piece < @pieces.size } else { @pieces.is_empty() }

  claim @has_grown_from(old self, parent, to)

  from = if parent is some(piece) { @pieces[piece].tip } else { origin }
  marks = Segment { from, to }.foot_marks()
  for at, tip in marks {
    invariant if at == 0 {
      self == old self
    } else {
      @has_grown_from(old self, parent, marks[at - 1])
    }

    @pieces.push(Piece { parent: if at == 0 { parent } else { some(@pieces.size - 1) }, tip })
  }
}

// Erasing closes up the numbers, so a piece's new one is the count of those that are left before
// it.
pub spec fn Tree.count_left(self, before: Int, erased: Int) -> Int {
  range_list(0, before).count(piece => not @is_beyond(piece, erased))
}

// The wood is just what wasn't beyond `erased`, in the same places and joined in the same way.
pub spec fn Tree.remains_of(self, earlier: Tree, erased: Int) -> Bool {
  @pieces.size == earlier.count_left(earlier.pieces.size, erased)
    and every piece in 0..earlier.pieces.size {
      (at, parent) = (earlier.count_left(piece, erased), earlier.parent_of(piece))
      earlier.is_beyond(piece, erased)
        or (at < @pieces.size
          and @line_of(at) == earlier.line_of(piece)
          and @parent_of(at) == if parent < 0 { -1 } else { earlier.count_left(parent, erased) })
    }
}

// Rubs out a piece and all that's beyond it. Returns the new number of each piece that's left.
pub fn Tree.erase(edit self, first: Size) -> List<Size?> {
  claim result.size == (old @pieces).size
  claim every piece in 0..result.size {
    (result[piece] is none) == (old self).is_beyond(piece, first)
  }

  claim every number in result { not (number is some(at) and at >= @pieces.size) }
  claim every piece, number in result {
    if number is some(at) { at == (old self).count_left(piece, first) }
  }

  claim @remains_of(old self, first)

  is_erased = @fallen([first])
  var kept = List<Piece>(), numbers = List<Size?>()
  for at, piece in @pieces {
    invariant numbers.size == at and kept.size == @count_left(at, first)
    invariant every done in 0..at {
      match numbers[done] {
        none => is_erased[done]
        some(number) => not is_erased[done]
          and number < kept.size
          and number == @count_left(done, first)
          and kept[number].tip == @pieces[done].tip
          and kept[number].parent
            == if @pieces[done].parent is some(below) { numbers[below] } else { none }
      }
    }

    if is_erased[at] {
      numbers.push(none)
      continue
    }

    parent = if piece.parent is some(below) { numbers[below] } else { none }
    numbers.push(kept.size)
    kept.push(Piece { parent, tip: piece.tip })
  }

  @pieces = kept
  numbers
}
