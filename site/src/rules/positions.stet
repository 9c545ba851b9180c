// Picks out some of today's stops, by their positions in the round.
import ./visits { Visit }

pub spec fn is_ascending(positions: [Size]) -> Bool {
  every i in 1..positions.size { positions[i - 1] < positions[i] }
}

// `answers` has a yes or a no for each stop.
pub fn positions_of(answers: [Bool]) -> List<Size> {
  claim is_ascending(result) and every position in result { position < answers.size }
  claim every position, is_yes in answers { result.has(position) == is_yes }

  var positions = List<Size>()
  for position, is_yes in answers {
    if is_yes { positions.push(position) }
  }

  positions
}

// A refill or a plan loses the dogs that are safe now, and would be skipped with it.
pub fn find_lost(now: [Visit], would_be_skipped: [Bool]) -> List<Size> {
  proved require would_be_skipped.size == now.size
  claim is_ascending(result) and every position in result { position < now.size }
  claim every position, made in now {
    result.has(position) == (not made.is_skipped and would_be_skipped[position])
  }

  positions_of(List.filled_by(now.size, at => not now[at].is_skipped and would_be_skipped[at]))
}
