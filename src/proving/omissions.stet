// Defines "right, apart from what it leaves out" for the claims. Nothing here runs.
import ../landmarks { Landmark }
import ../recall { Recalled }

// The line gives the landmark's limit, or else its kind and a name that could mean it.
pub spec fn is_right(charted: Landmark, line: Recalled) -> Bool {
  match charted {
    :speed(_) => line.written == charted
    :place(place) =>
      line.written is :place(written) and written.kind == place.kind and line.meanings.has(place)
  }
}

// `answer[answer_at..]` is `route[route_at..]` with any number of its landmarks left out.
pub spec fn only_omits(
  route: [Landmark],
  answer: [Recalled],
  route_at: Int,
  answer_at: Int,
) -> Bool {
  decreases route.size - route_at

  line = answer.get(answer_at) else return true
  charted = route.get(route_at) else return false
  only_omits(route, answer, route_at + 1, answer_at)
    or (is_right(charted, line) and only_omits(route, answer, route_at + 1, answer_at + 1))
}
