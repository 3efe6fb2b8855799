// Puts offers in order, given a score for each.

// Each offer's position is in just one of these lists.
pub data Order {
  accepted: List<Size>,  // These have the highest score first, with ties in the offers' order.
  refused: List<Size>,   // These have a score of zero, and are in the offers' order.
}

pub fn by_score(scores: [Size]) -> Order {
  var accepted = List<Size>(), refused = List<Size>()
  for index, score in scores {
    if score == 0 { refused.push(index) } else { accepted.push(index) }
  }

  // The sort is stable, which leaves ties in the offers' order.
  accepted.sort_by_int(index => -scores[index])
  Order { accepted, refused }
}
