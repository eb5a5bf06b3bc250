// Why a bit that two nodes share shows a way from one to the other.

part of landmarks

pub proof fn landmarks_stay_true(landmarks: Landmarks, edges: [Edge], more: [Edge]) {
  require landmarks.are_true_of(edges)
  claim landmarks.are_true_of(edges + more)

  prove every start: Size {
    every end: Size {
      if reaches(edges, start, end) { reaches(edges + more, start, end) }
    }
  } by {
    reach_carries_over(edges, edges + more, node => node, start, end)
  }
}

proof fn reaches_any_through(
  start: Size,
  middle: Size,
  names: [Size],
  positions: Map<Size, Size>,
  edges: [Edge],
) {
  require reaches(edges, start, middle), reaches_any(middle, names, positions, edges)
  claim reaches_any(start, names, positions, edges)

  prove every end: Size {
    if reaches(edges, middle, end) { reaches(edges, start, end) }
  } by {
    reaches_through(edges, start, middle, end)
  }
}

proof fn share_a_bit(a: u64, b: u64) {
  require (a & b) != 0
  claim any slot in 0..64 { has_bit(a, slot) and has_bit(b, slot) } by bits
}

proof fn bits_of_union(a: u64, b: u64) {
  claim every slot in 0..64 {
    has_bit(a | b, slot) == (has_bit(a, slot) or has_bit(b, slot))
  } by bits
}
