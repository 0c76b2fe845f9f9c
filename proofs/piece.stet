// Why a search can leave out the pieces that are far away.
part of piece

// The pieces that miss a rectangle miss all that's inside it.
pub proof fn near_pieces_suffice(
  pieces: [Piece],
  near: [Piece],
  inner: Rectangle,
  outer: Rectangle,
) {
  require outer.has(inner.low), outer.has(inner.high)
  require near == pieces.filter(piece => piece.overlaps(outer))
  claim any_overlaps(near, inner) == any_overlaps(pieces, inner)
}
