# Phone Menu Code Pager

`pager` lays programming exercises out as phone menu (USSD) screens within a byte limit. Given the
gateway's text of all replies so far, it finds the new one, prints the next screen, and keeps a
record of the student's answers and of where they went back. A student who's known by their phone
number can carry on after a dropped call, and a teacher can list the whole class.

## Running it

Build it with `stet build`, and copy `tmp/main` to your PATH as `pager`.

Preview every screen of a lesson. The limit is 160 bytes unless you give one.

    pager screens lessons/python.md --limit 140

Run `reply` for each of the gateway's requests, and send back what it prints: `CON ` and a screen,
or `END ` once the lesson is over. Pass the text as one argument, and never through a shell. If it
fails, repeat that request or end the call, since the next one would look like a single long reply.

    pager reply lessons/python.md --session demo --text ''
    pager reply lessons/python.md --session demo --text '1'
    pager reply lessons/python.md --session demo --text '1*6+7'
    pager reply lessons/python.md --session demo --text '1*6+7*00'
    pager reply lessons/python.md --session demo --text '1*6+7*00*6*7'

The student started, typed `6+7`, went back, and typed `6*7`. The last of those prints:

    CON Q2/3
    What does this print?
    def fare(km, is_peak):
        total = 50
        if km > 5:
            total += (km - 5) * 10
            if is_peak:
    0:More 00:Back

`pager record --session demo` prints the record, and with `--json` it prints it as JSON.

    Python basics (not finished)
    Answers:
      stars: typed "6*7"
    History:
      stars: typed "6+7"
      stars: went back
      stars: typed "6*7"

### Reminders

Until an answer that was taken back is given again, the screen where it was given shows it. So the
fourth request above prints:

    CON Q1/3
    Was: 6+7
    Write an expression for 6 times 7.
    Type answer
    00:Back

A choice is shown as `Was: choice 2`. The line gets only the room that the screen leaves of the
call's limit. A typed answer that's too long, or has a line break, is shortened and ends in `..`.
If there's no room for that, or for the whole of a choice's number, the line is left out.

### Carrying on after a dropped call

Pass the caller's number with every request of a call. `0712345678`, `254712345678` and
`+254712345678` are one student.

    pager reply lessons/python.md --session first --text '' --phone 0712345678
    pager reply lessons/python.md --session first --text '1' --phone 0712345678
    pager reply lessons/python.md --session first --text '1*6*7' --phone 0712345678
    pager reply lessons/python.md --session second --text '' --phone 0712345678

If their latest attempt at a lesson of that title is unfinished, and its limit is no higher than the
new call's, the call opens with this. Otherwise it begins a new attempt.

    CON Resume?
    1: Carry on
    2: Restart

From then on, the first call gets only `END Continued in a newer call.` `record` prints the whole of
a call's attempt, across all of its calls.

If the student's file is lost during a call, or replaced by a copy from before it, the call's replies
are refused with `the saved progress of this call is missing`, and the student can dial again.

`pager class lessons/python.md` lists every student's attempts, and also takes `--json`.

    +254712345678 attempt 1: 1/3 answered, not finished
      stars: typed "6*7"

### Files and exit codes

Each session is a file in `./sessions`, or in the folder that `--data` names. Below that, `students`
has a folder for each lesson, with a file for each student's attempts. A reply reads all of that
student's attempts at the lesson, and nobody else's. `students` also has a small `.arrival` file for
each student, which keeps their calls in the order in which they came.

The exit code is 1 for a mistake in the lesson, a damaged file, missing progress, a text that
doesn't continue the session or a number that isn't the call's, and 2 for a wrong option or a file
that can't be read or written.

If `class` can't read a student's file, it says so, lists the others and exits with 1. If the folder
that `--data` names is missing, or a folder of the data is a broken link, it names that folder,
prints no list and exits with 2. With no `--data` and no `./sessions`, the class is empty.

## Writing a lesson

A lesson is a small part of Markdown, as in [lessons/python.md](lessons/python.md).

- `# Title` comes first, and any text after it goes on the opening screen.
- `## name` begins an exercise, and is its name in the record.
- Code goes between lines of three backticks or more. The closing line needs at least as many as the
  opening one, and can't be indented further, so code can have backticks of its own. Only a
  language's name, which isn't shown, can follow the opening backticks.
- `- text` is a choice. Choices come last, and an exercise with none takes a typed answer.
- Outside code, a `-` or `##` is refused if it's indented, or if the space after it isn't a plain one
  or a tab. So is a line that begins with `~~~`. `-1`, `##x` and `### x` are text.

## What's proved, and what's tested

The proofs start from a lesson that has been read, and take one request at a time. That each request
waits its turn, and finds its own call and student as they were last saved, is only tested.

These are proved for every lesson and every reply. A session here is one call's way through a
lesson, along with any answers that it carried on from earlier calls.

- **Screens fit.** No response's screen is over its call's limit, counting its navigation, any
  reminder and the notice of an invalid reply. A lesson is laid out for the limit of the request
  that loads it, and nothing is printed after a response, except a newline on a terminal.
- **Screens show the whole lesson.** The exercises come in order, each under its own name and
  number, between the opening and the closing. An exercise's screens show its lines in order, then
  its choices numbered from 1, and no other rows but a reminder. A line that fits beside the longest
  navigation is whole. A longer one is in pieces that each have its indentation, and join up into
  the line.
- **A lesson that has room is laid out.** That's when, beside the longest navigation, each choice
  fits, and each line either fits or has text and 6 bytes to spare after its indentation.
- **A screen accepts what it shows.** Below its rows it names More, Back and a typed answer exactly
  when it accepts them. More and Back are accepted wherever there's a screen to go to, and nowhere
  else. A choice's number picks that choice, and every exercise's last screen takes an answer. A
  lesson's own text, or an answer after `Was: `, could still look like a choice or a key.
- **A reply is read against the latest response's screen.** The reply is exactly what the gateway
  added to the latest request, asterisks and all, and can only pick a choice that's on that screen.
  An answer goes into the history as it was typed or shown. A session's screens never change. The
  program can't tell whether a response reached the phone, so a failed request has to be repeated.
- **A repeat is harmless.** A request that a session has taken in is accepted when it comes again,
  whatever came between. It changes nothing, and gets the current screen. Only a text that neither
  continues the latest request nor leads up to it is refused as unrelated.
- **The lesson ends when it should.** A session's response begins with `END ` exactly when the
  student has left the closing screen, and with `CON ` until then.
- **The record is complete.** It has exactly one answer for each exercise that's behind the student,
  in the lesson's order, and so one for every exercise once they've finished. Those are the answers
  that they haven't gone back to. A request takes back at most the last one, and history only grows.
- **A reminder is of the latest answer** to that exercise in this attempt. It's shown only while
  that answer is taken back, and only on the screen where it was given. If it has room and no line
  break, it's always there, and whole. Otherwise it's left out, or is the beginning of a typed answer
  and then `..`. That a call with no number gives it all of the spare room is only tested.
- **A reminder changes nothing else.** It's one row under the heading, with no newline in it. The
  rest of the screen is as it was, and every reply means what it would without it.
- **Saving comes first.** A response is printed only after the update of the session's or the
  student's file has succeeded. That it writes the right bytes to the right file is only tested.

These are proved of one student's calls for one lesson:

- **Only the newest call moves the lesson.** Once a call has been saved in the student's file, no
  request of one that came earlier changes anything.
- **The newest call is never closed by an older one,** in whatever order their requests are taken.
  That leaves out calls that an earlier release saved, which have no time of arrival.
- **Two calls are ordered by the uptimes at which they came,** whichever is placed first. A new call
  is put before the student's latest only if that one's uptime is from while the new one waited.
  It's only tested that the uptime is read before any waiting, that each arrival is saved, and that
  longer runs of calls stay in order.
- **A reply never begins a call.** If the student's file doesn't know the call, a request with any
  text but that of its first changes nothing, and is refused or told that the call is closed. That
  the first text is saved with the call is only tested, and calls of earlier releases don't have it.
- **Every screen fits its call's limit,** including the Resume screen and those of an attempt that
  began in another call.
- **Resume does what it says.** Unless a later call has begun, a new call opens on it exactly when
  the latest attempt is unfinished and its limit is no higher than the call's. `1` shows the screen that the
  student was on, with the same answers and the same way back. `2` begins the next attempt on the
  call's own lesson. Nothing that's sent there changes any history. It's only tested that those keys
  still work after an invalid reply, and that the screen doesn't come back later in the call.
- **Past the Resume screen, the newest call is like any other,** so the first list holds for it.
- **Attempts are kept.** Each keeps its number and its screens, its history only grows, and only
  the latest can change.

These are checked at run time, whenever a session's file is read, and a file that fails is refused
as damaged: its screens fit and lead to each other, its exercises have different names, the student
is on a screen that exists, and the answers are those of the exercises behind them. A student's
file is checked in the same way for each attempt. It also has to name that student and lesson, and
have its newest call on its latest attempt, and every other closed or finished. An edit that passes
those checks, such as a changed line or answer, isn't noticed. A student's file that has been
removed, or replaced by an older copy, is noticed only by the calls that it no longer knows.

These are only tested:

- That reading a lesson file keeps its lines, indentation and choices, and refuses a slip in their
  spacing. It's proved only that each exercise has some lines, and a name of its own.
- Where a line is cut and where a screen ends, and whether a lesson with less room is refused.
- How much of a shortened reminder is kept, when it's left out instead, and that it stops at line
  breaks other than a newline.
- Saving a session or a student and reading it back, with overlapping requests, kills, power cuts
  and a failing disk, and reading a file that the first release saved.
- Which forms of a number are one student, that a request with another number is refused, and that
  one student's or one lesson's calls leave the others alone.
- Which earlier calls are told that they're closed, and which that they finished.
- The Resume screen's wording, repeats of what was sent on it, and which attempt is a call's record.
- The command line, which finds a session by its id, hands it the gateway's text and has the default
  limit, and what `screens`, `record` and `class` print.

Whole sessions are also compared with a model that reads only the screens' text, on generated
lessons, replies and repeats. A student's calls are compared with a model in which no call drops.
The whole program is run on generated calls that wait, fail, are repeated and lose their file.

It hasn't been tried against a real gateway or handset. NOTES.md has the limits and an open question.
