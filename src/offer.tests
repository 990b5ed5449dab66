test "1 carries on and 2 restarts" {
  var offer = Offer { latest_request: "" }
  expect offer.response() == "CON Resume?\n1: Carry on\n2: Restart"
  (reply, decision) = each(("1", Decision.carry_on), ("2", :restart), (" 2 ", :restart))
  expect offer.receive(reply) == decision
}

test "any other reply shows the screen again under Invalid" {
  var offer = Offer { latest_request: "" }
  reply = each("0", "00", "3", "12", "1*1", "*1", " ", "Carry on")
  expect offer.receive(reply) is none
  expect offer.response() == "CON Invalid\n1: Carry on\n2: Restart"
  expect offer.receive("{reply}*1") == :carry_on
}

test "a repeat chooses nothing, and an unrelated request is refused" {
  var offer = Offer { latest_request: "2*1" }
  expect offer.receive(each("", "2", "2*1")) is none
  expect offer.receive("1") fails UnrelatedRequest {}
  expect offer == Offer { latest_request: "2*1" }
}
