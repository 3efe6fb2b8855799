// Puts offers in order, given the standing of each, which is none for a refusal.

// Each offer's position is in just one of these lists.
pub data Order {
  accepted: List<Size>,  // These are best first, with ties in the offers' order.
  refused: List<Size>,   // These are in the offers' order.
}

pub fn by_standing<Standing: Ordered>(standings: [Standing?]) -> Order {
  // For a caller's release: each position is in the list.
  claim result.accepted.all(index => index < standings.size)
  claim result.refused.all(index => index < standings.size)

  claim every index in result.accepted { standings[index] is not none }
  claim every index in result.refused { standings[index] is none }
  claim lists_each_once(result.accepted, result.refused, standings.size)

  claim every later in 0..result.accepted.size {
    every earlier in 0..later {
      comes_before(standings, result.accepted[earlier], result.accepted[later])
    }
  }

  // The sort is stable, which leaves ties in the offers' order.
  sorted = standings.sorted_indexes((a, b) => is_better(a, b))

  var accepted = List<Size>(), refused = List<Size>()
  accepted.reserve(sorted.size)
  for done, index in sorted {
    invariant every earlier in accepted {
      standings[earlier] is not none and sorted[..done].has(earlier)
    }

    invariant every earlier in refused {
      standings[earlier] is none and sorted[..done].has(earlier)
    }

    invariant every other in 0..standings.size {
      times_listed(accepted, refused, other) == if sorted[..done].has(other) { 1 } else { 0 }
    }

    if standings[index] is none { refused.push(index) } else { accepted.push(index) }
  }

  Order { accepted, refused }
}

fn is_better<Standing: Ordered>(a: Standing?, b: Standing?) -> Bool {
  first = a else return false
  second = b else return true
  first > second
}

// Whether each position below `size` is listed just once, and the refused ones are in order. Every
// kind of ranking claims this of its offers' positions.
pub spec fn lists_each_once(accepted: [Int], refused: [Int], size: Int) -> Bool {
  (every index in 0..size { times_listed(accepted, refused, index) == 1 })
    and every later in 0..refused.size {
      every earlier in 0..later { refused[earlier] < refused[later] }
    }
}

pub spec fn times_listed(accepted: [Int], refused: [Int], index: Int) -> Int {
  accepted.count(listed => listed == index) + refused.count(listed => listed == index)
}

pub spec fn comes_before<Standing: Ordered>(standings: [Standing?], a: Int, b: Int) -> Bool {
  0 <= a < standings.size
    and 0 <= b < standings.size
    and standings[a] is some(first)
    and standings[b] is some(second)
    and (first > second or (first == second and a < b))
}
