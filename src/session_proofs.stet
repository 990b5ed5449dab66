// A rule that spans several requests of a session. It's here to be proved, and nothing calls it.
//
// A claim can't make a call that edits, so the function makes the calls, returns whether the rule
// held, and claims that it always does.
part of session

// Once a request has been taken in, it's accepted when it comes again, whatever came between. It
// changes nothing, so it gets the current screen.
pub fn repeat_is_harmless(
  take session: Session,
  request: Str,
  between: [Text],
  limit: Limit,
) -> Bool {
  claim result

  var current = session
  current.receive(request) catch UnrelatedRequest {} { return true }
  for other in between {
    invariant leads_to(request, current.latest_request)
      or (current.is_finished() and leads_to(current.latest_request, request))

    current.receive(other) catch UnrelatedRequest {} {}
  }

  before = copy current
  current.receive(request) catch UnrelatedRequest {} { return false }
  current == before and current.response(limit) == before.response(limit)
}
