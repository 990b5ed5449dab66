// Requests that overlap, and those that meet a kill, a power cut or a failing disk.
import server/scenarios { check_all_or_nothing, check_concurrent, power_loss, run_command }
import /src/main { with_tool }
import ./helpers { ben, dial, product, recorded_answers, request }

const class_list = "class quiz.md --json"

test "two requests at once act as if one came after the other" with scenarios {
  with_tool(() => {
    _ = dial("s1", ["", "1"], phone: none)
    check_concurrent(
      request("s1", "1*1", phone: none),
      request("s1", each("1*1", "1", "1*2", "1*1*x"), phone: none),
    )
  })
}

test "two first requests at once start one session" with scenarios {
  with_tool(
    () => check_concurrent(
      request("s1", "", phone: none),
      request("s1", each("", "1"), phone: none),
    )
  )
}

test "a student's requests at once act as if one came after the other" with scenarios {
  with_tool(() => {
    _ = dial("a", ["", "1"])
    (first, second) = each(
      (request("a", "1*1"), request("a", "1*1")),
      (request("a", "1*1"), request("b", "")),
      (request("b", ""), request("a", "1*1")),
      (request("b", ""), request("b", "")),
    )

    check_concurrent(first, second)
  })
}

test "two callers who begin one session at once can't share it" with scenarios {
  with_tool(() => {
    other = each(request("s1", "", ben), request("s1", "", phone: none))
    (first, second) = each((request("s1", ""), other), (other, request("s1", "")))
    check_concurrent(first, second, reads: [class_list, "record --session s1"])
  })
}

test "whatever fails, a session starts wholly or not at all" with scenarios {
  with_tool(() => check_all_or_nothing(request("s1", "", phone: none)))
}

test "whatever fails, an answer is saved once when the gateway tries again" with scenarios {
  with_tool(() => {
    _ = dial("s1", ["", "1"], phone: none)
    check_all_or_nothing(request("s1", "1*1", phone: none))
  })
}

test "whatever fails, a student's call begins wholly or not at all" with scenarios {
  with_tool(() => {
    if each(false, true) { _ = dial("a", ["", "1", "1*2"]) }
    check_all_or_nothing(request("b", ""), reads: [class_list, "record --session b"])
  })
}

test "whatever fails, a student's reply is taken wholly or not at all" with scenarios {
  with_tool(() => {
    _ = dial("a", ["", "1"])
    _ = dial("b", [""])
    text = each("1", "2", "1*2")
    if text == "1*2" { _ = dial("b", ["1"]) }
    check_all_or_nothing(request("b", text))
  })
}

test "however a call ended, each answer whose next screen was seen is there" with scenarios {
  with_tool(() => {
    _ = dial("a", ["", "1", "1*2"])
    last = simulate(() => run_command(request("a", "1*2*a*b")))
    power_loss()

    screen = dial("b", ["", "1"])
    if last.stdout.is_empty() and screen == product {
      expect recorded_answers("b") == ["3"]
    } else {
      expect screen == "CON Done\n1: Finish\n00:Back"
      expect recorded_answers("b") == ["3", "a*b"]
    }
  })
}
