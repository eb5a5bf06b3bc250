// Why a bit that two nodes share shows a way from one to the other.

part of landmarks

pub proof fn landmarks_stay_true(landmarks: Landmarks, edges: [Edge], more: [Edge]) {
  require landmarks.are_true_of(edges)
  claim landmarks.are_true_of(edges + more)

  // More edges never take a way away.
  prove every start: Size {
    every end: Size {
      if reaches(edges, start, end) { reaches(edges + more, start, end) }
    }
  } by {
    reach_carries_over(edges, edges + more, node => node, start, end)
  }
}

proof fn reaches_any_through(
  start: Size,
  middle: Size,
  names: [Size],
  positions: Map<Size, Size>,
  edges: [Edge],
) {
  require reaches(edges, start, middle), reaches_any(middle, names, positions, edges)
  claim reaches_any(start, names, positions, edges)

  prove every end: Size {
    if reaches(edges, middle, end) { reaches(edges, start, end) }
  } by {
    reaches_through(edges, start, middle, end)
  }
}
