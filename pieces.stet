// What's left of a range after a subtraction. No piece is empty, and the lower of two comes first.
pub type Pieces<Piece> = nothing | one(Piece) | two(Piece, Piece)

pub fn Pieces.list(take self) -> List<Piece> {
  // Subtraction's claims are about this list, so it mustn't hide a piece or change their order.
  claim match old self {
    :nothing => result.is_empty()
    :one(piece) => identical(result, [piece])
    :two(lower, upper) => identical(result, [lower, upper])
  }

  match take self {
    :nothing => []
    :one(piece) => [piece]
    :two(lower, upper) => [lower, upper]
  }
}
