// The Resume screen, which offers a student their unfinished attempt at the start of a call.
import ./gateway { UnrelatedRequest }
import ./layout { Limit }
import ./screen { Choice, Screen }

pub data Offer { latest_request: Text, was_reply_invalid: Bool = false }
pub type Decision = carry_on | restart

const carry_on = Choice { number: 1, text: "Carry on" }
const restart = Choice { number: 2, text: "Restart" }

fn resume_screen() -> Screen {
  Screen { heading: "Resume?", rows: [:choice(carry_on), :choice(restart)] }
}

pub fn Offer.response(self) -> Text {
  claim result.starts_with("CON ")
  claim every limit: Limit { result.size - "CON ".size <= limit }

  "CON " + resume_screen().text(@was_reply_invalid)
}

// Takes in a request from the gateway, and returns what the student chose, if they did.
pub fn Offer.receive(edit self, request: Str) -> Decision? {
  claim fails == (gateway.compare(old @latest_request, request) is :unrelated)
  claim if gateway.compare(old @latest_request, request) is :reply(added) {
    succeeds
      and (result == :carry_on) == (added.trim() == "1")
      and (result == :restart) == (added.trim() == "2")
  } else {
    self == old self and (fails or result is none)
  }

  reply = match gateway.compare(@latest_request, request) {
    :unrelated => fail UnrelatedRequest {}
    :repeat => return none
    :reply(added) => added
  }

  if resume_screen().interpret(reply) is :chosen(choice) {
    return if choice == carry_on { :carry_on } else { :restart }
  }

  @latest_request = request
  @was_reply_invalid = true
  none
}
