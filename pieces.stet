// What's left of a range after a subtraction. No piece is empty, and the lower of two comes first.
pub type Pieces<Piece> = nothing | one(Piece) | two(Piece, Piece)

pub fn Pieces.list(take self) -> List<Piece> {
  match take self {
    :nothing => []
    :one(piece) => [piece]
    :two(lower, upper) => [lower, upper]
  }
}
