// Loses and restores a student's file during generated calls, and compares each answer with a model
// of which calls the file knows.
import server/scenarios { read_file, remove_file, run_command, write_file }
import /src/gateway { next_request }
import /src/main { with_tool }
import ./helpers {
  continued, dial, progress_missing, refused, request, responds, resume, student_file, welcome,
}

// A number picks one of the calls so far, or one of a call's requests.
type Upset = dial | dial_with_digits | reply(u8) | repeat(u8, u8) | back_up | restore | remove
type Upsets = List<Upset> where it.size <= 14

// The contents of a student's file, and the calls that it knows.
type FileCopy { contents: Text? = none, calls: List<Int> = [] }
type MadeCall { requests: List<Text>, known_at_first: Int }

type Losing {
  made: List<MadeCall> = [],
  current: FileCopy = FileCopy {},
  backup: FileCopy = FileCopy {},
}

fn Losing.send(edit self, call: Int, which: Int) {
  outcome = run_command(request("c{call}", @made[call].requests[which]))
  contents = read_file(student_file("+254712345678"))
  is_overtaken = @current.calls.any(known => known > call)
  if @current.calls.has(call) {
    expect outcome.exit_code == 0
  } else if which == 0 and not is_overtaken {
    expect outcome == responds(welcome) or outcome == responds(resume)
    @current.calls.push(call)
  } else {
    is_closed = is_overtaken and (which == 0 or @current.calls.size > @made[call].known_at_first)
    expect outcome == if is_closed { responds(continued) } else { refused(progress_missing) }
    expect contents == @current.contents
  }

  @current.contents = contents
}

fn Losing.put_back(edit self, take file: FileCopy) {
  path = student_file("+254712345678")
  if file.contents is some(contents) { write_file(path, contents) } else { remove_file(path) }
  @current = file
}

fn Losing.suffer(edit self, upset: Upset) {
  match upset {
    :dial | :dial_with_digits => {
      first: Text = if upset is :dial { "" } else { "7" }
      @made.push(MadeCall { requests: [first], known_at_first: @current.calls.size })
      @send(@made.size - 1, 0)
    }
    :reply(pick) => {
      call = Int(pick) % @made.size
      @made[call].requests.push(next_request(@made[call].requests, "1"))
      @send(call, @made[call].requests.size - 1)
    }
    :repeat(pick, which) => {
      call = Int(pick) % @made.size
      @send(call, Int(which) % @made[call].requests.size)
    }
    :back_up => @backup = @current
    :restore => @put_back(@backup)
    :remove => @put_back(FileCopy {})
  }
}

test "whenever a student's file is lost or restored, only a first request begins a call" (
  upsets: Upsets,
) with scenarios {
  with_tool(() => {
    var trial = Losing {}
    trial.suffer(:dial)
    for upset in upsets { trial.suffer(upset) }
  })
}
