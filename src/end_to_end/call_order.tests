// Which of a student's calls goes on, when their first requests overlap, wait or fail.
import tasks
import server/scenarios {
  check_concurrent, move_clock, read_file, remove_file, run_command, start_command, wait,
  write_file,
}
import /src/main { with_tool }
import ./helpers {
  arrival_file, continued, dial, limit_file_size, nearly_full, product, recorded_answers, request,
  resume, roomy, start_slow_save, student_file, sum, welcome,
}

// Ann answers the first exercise, and then makes each of these calls while the disk is nearly full.
fn fail_first_requests(ids: [Str]) {
  _ = dial("old", ["", "1", "1*2"])
  limit_file_size(nearly_full)
  for id in ids { expect run_command(request(id, "")).exit_code == 2 }
  limit_file_size(roomy)
}

// A simulated machine's uptime never begins again, so this makes the earlier calls' look higher.
fn restart_machine() {
  for path in [arrival_file + "", student_file("+254712345678"), "sessions/a.json"] {
    contents = read_file(path) else panic("{path} has been saved")
    write_file(path, contents.replace(`"uptime":`, `"uptime":1000`))
  }
}

test "of three calls that begin at once, just one can go on" with scenarios {
  with_tool(() => {
    ids = ["a", "b", "c"]
    openings = simulate(only: [], () => tasks.map_index(3, at => dial(ids[at], [""])))

    // A call is closed at once if a later one gets its turn first.
    offers = openings.count(opening => opening == resume)
    expect openings.count(opening => opening == welcome) == 1
    expect openings.count(opening => opening == continued) == 2 - offers
    expect ids.map(id => dial(id, ["1"])).sorted()
      == [if offers == 0 { sum } else { welcome }, continued, continued]
  })
}

test "after a slow save, the newer of two waiting calls goes on" with scenarios {
  with_tool(() => {
    _ = dial("old", ["", "1"])
    slow = start_slow_save(request("old", "1*2"))
    wait(1s)
    a = start_command(request("a", ""))
    wait(6.5s)
    b = start_command(request("b", ""))
    wait(500ms)

    // The older call is the last to get its turn.
    a.signal(:stop)
    slow.signal(:cont)
    expect slow.wait_for_exit(5s) == 0 and b.wait_for_exit(5s) == 0
    a.signal(:cont)
    expect a.wait_for_exit(5s) == 0

    expect b.stdout() == resume
    expect dial("b", ["1"]) == product
    expect dial("a", ["1", "1*00"]) == continued
    expect recorded_answers("b") == ["3"]
  })
}

test "a call whose first request was cut short can't close a newer one" with scenarios {
  with_tool(() => {
    _ = dial("a", ["", "1"])
    _ = simulate(() => run_command(request("b", "")))

    // With no trace of the request, its repeat can't be told from a new call.
    if read_file("sessions/b.json") is none { return }
    expect dial("c", ["", "1"]) == sum
    expect dial("b", [""]) == continued
    expect dial("c", ["1*2"]) == product
  })
}

test "after two failed first requests, the newer call goes on" with scenarios {
  with_tool(() => {
    fail_first_requests(["a", "b"])

    for id in each(["a", "b"], ["b", "a"]) { _ = dial(id, [""]) }
    expect dial("b", [""]) == resume
    expect dial("a", ["", "1", "1*00"]) == continued
    expect dial("b", ["1"]) == product
  })
}

test "two calls that are repeated at once act as if one came after the other" with scenarios {
  with_tool(() => {
    fail_first_requests(["a", "b"])

    (first, second) = each(("a", "b"), ("b", "a"))
    check_concurrent(request(first, ""), request(second, ""))
  })
}

test "a new call is the newest after a restart, even if the arrivals were lost" with scenarios {
  with_tool(() => {
    fail_first_requests(["a"])
    restart_machine()
    move_clock(-1h)
    if each(false, true) { remove_file(arrival_file) }

    expect dial("b", [""]) == resume
    expect dial("a", [""]) == continued
    expect dial("b", ["1"]) == product
  })
}
