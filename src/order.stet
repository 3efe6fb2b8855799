// Puts offers in order, given a score for each.

// Each offer's position is in just one of these lists.
pub data Order {
  accepted: List<Size>,  // These have the highest score first, with ties in the offers' order.
  refused: List<Size>,   // These have the score of a refusal, and are in the offers' order.
}

pub fn by_score<Score: Ordered>(scores: [Score], refusal: Score) -> Order {
  claim result.accepted.all(index => index < scores.size)
  claim result.refused.all(index => index < scores.size)
  claim every index in result.accepted { index < scores.size and scores[index] != refusal }
  claim every index in result.refused { index < scores.size and scores[index] == refusal }
  claim every index in 0..scores.size { times_listed(result.accepted, result.refused, index) == 1 }
  claim every later in 0..result.accepted.size {
    every earlier in 0..later {
      comes_before(scores, result.accepted[earlier], result.accepted[later])
    }
  }

  claim is_ascending(result.refused)

  // The sort is stable, which leaves ties in the offers' order.
  sorted = scores.sorted_indexes((a, b) => a > b)

  var accepted = List<Size>(), refused = List<Size>()
  for done, index in sorted {
    invariant every earlier in refused {
      scores[earlier] == refusal and sorted[..done].has(earlier)
    }

    invariant every other in 0..scores.size {
      times_listed(accepted, refused, other) == if sorted[..done].has(other) { 1 } else { 0 }
    }

    if scores[index] == refusal { refused.push(index) } else { accepted.push(index) }
  }

  Order { accepted, refused }
}

pub spec fn times_listed(accepted: [Size], refused: [Size], index: Int) -> Int {
  accepted.count(listed => listed == index) + refused.count(listed => listed == index)
}

pub spec fn comes_before<Score: Ordered>(scores: [Score], a: Int, b: Int) -> Bool {
  0 <= a < scores.size
    and 0 <= b < scores.size
    and (scores[a] > scores[b] or (scores[a] == scores[b] and a < b))
}

pub spec fn is_ascending(indexes: [Size]) -> Bool {
  every later in 0..indexes.size {
    every earlier in 0..later { indexes[earlier] < indexes[later] }
  }
}
