// Generates first requests that wait, fail and are repeated, and compares which call goes on with a
// model of when each one came.
import server/scenarios { HostProcess, move_clock, set_disk_fault, start_command, wait }
import /src/main { with_tool }
import ./helpers {
  continued, dial, limit_file_size, nearly_full, product, request, roomy, start_slow_save,
}

// What happens to a call's first request, or to a repeat of it.
type Fate = goes_through | saves_nothing | fails_part_way | held_before_saving

// A number picks one of the calls so far, or one of the requests that are held.
type Mishap = dial(Fate) | repeat(u8, Fate) | release(u8) | set_clock_back
type Mishaps = List<Mishap> where it.size <= 7

type SentRequest { call: Int, order: Int, process: HostProcess }

// Sends a student's first requests two seconds apart, and knows which one each call counts from.
type Redialing {
  counts_from: List<Int?> = [],
  sent: List<SentRequest> = [],
  held: List<SentRequest> = [],
}

// Starts a command, which stops if it comes to read the lesson, until it gets :cont.
fn start_held(command: Str) -> HostProcess {
  set_disk_fault(:stalled("quiz.md"), optional: true)
  process = start_command(command)
  wait(1s)
  process.signal(:stop)
  set_disk_fault(:ok)
  process
}

fn Redialing.count(edit self, sent: SentRequest) {
  if @counts_from[sent.call] is none { @counts_from[sent.call] = sent.order }
}

fn Redialing.send(edit self, call: Int, fate: Fate) {
  if fate is :saves_nothing { limit_file_size(0) }
  if fate is :fails_part_way { limit_file_size(nearly_full) }
  command = request("c{call}", "")
  is_held = fate is :held_before_saving
  process = if is_held { start_held(command) } else { start_command(command) }
  wait(2s)
  limit_file_size(roomy)

  sent = SentRequest { call, order: @sent.size, process }
  if is_held { @held.push(sent) } else if fate is not :saves_nothing { @count(sent) }
  @sent.push(sent)
}

fn Redialing.release(edit self, at: Int) {
  sent = @held.remove(at)
  sent.process.signal(:cont)
  wait(2s)
  @count(sent)
}

fn Redialing.suffer(edit self, mishap: Mishap) {
  match mishap {
    :dial(fate) => {
      @counts_from.push(none)
      @send(@counts_from.size - 1, fate)
    }
    :repeat(call, fate) => @send(Int(call) % @counts_from.size, fate)
    :release(which) => if not @held.is_empty() { @release(Int(which) % @held.size) }
    :set_clock_back => move_clock(-1h)
  }
}

test "however a student's calls wait or fail, the one that came last is the one that goes on" (
  first: Fate,
  mishaps: Mishaps,
  is_behind_slow_save: Bool,
  repeats_in_reverse: Bool,
) with scenarios {
  set_time_limit(120s)
  with_tool(() => {
    _ = dial("old", ["", "1", "1*2"])
    slow = start_slow_save(request("old", "1*2"))
    if not is_behind_slow_save { slow.signal(:cont) }
    wait(1s)

    var trial = Redialing {}
    trial.suffer(:dial(first))
    for mishap in mishaps { trial.suffer(mishap) }
    while not trial.held.is_empty() { trial.release(0) }
    slow.signal(:cont)
    for sent in trial.sent { expect sent.process.wait_for_exit(5s) is not none }

    var calls = List.filled_by(trial.counts_from.size, call => call)
    if repeats_in_reverse { calls.reverse() }
    calls.retain(call => trial.counts_from[call] is not none)
    for call in calls { _ = dial("c{call}", [""]) }

    newest = calls.max_by(call => trial.counts_from[call] else panic("it counts")) else return
    expect trial.sent.all(sent => sent.call != newest or sent.process.stdout() != continued)
    for call in calls {
      expect dial("c{call}", ["1"]) == if call == newest { product } else { continued }
    }
  })
}
