part of unexplained

spec fn are_at(level: Int, pieces: [Piece]) -> Bool {
  every piece in pieces { piece.cell.level == level }
}

spec fn one_keeps(pieces: [Piece], point: Point) -> Bool {
  any piece in pieces { piece.node.keeps(piece.cell, point) }
}
