# Phone Menu Code Pager

`pager` lays programming exercises out as phone menu (USSD) screens within a byte limit. Given the
gateway's text of all replies so far, it finds the new one, prints the next screen, and keeps a
record of the student's answers and of where they went back.

## Running it

Build it with `stet build`, and copy `tmp/main` to your PATH as `pager`.

Preview every screen of a lesson. The limit is 160 bytes unless you give one.

    pager screens lessons/python.md --limit 140

Run `reply` for each of the gateway's requests, and send back what it prints: `CON ` and a screen,
or `END ` once the lesson is over. Pass the text as one argument, and never through a shell. If it
fails, repeat that request or end the call, since the next one would look like a single long reply.

    pager reply lessons/python.md --session demo --text ''
    pager reply lessons/python.md --session demo --text '1'
    pager reply lessons/python.md --session demo --text '1*6+7'
    pager reply lessons/python.md --session demo --text '1*6+7*00'
    pager reply lessons/python.md --session demo --text '1*6+7*00*6*7'

The student started, typed `6+7`, went back, and typed `6*7`. The last of those prints:

    CON Q2/3
    What does this print?
    def fare(km, is_peak):
        total = 50
        if km > 5:
            total += (km - 5) * 10
            if is_peak:
    0:More 00:Back

`pager record --session demo` prints the record, and with `--json` it prints it as JSON.

    Python basics (not finished)
    Answers:
      stars: typed "6*7"
    History:
      stars: typed "6+7"
      stars: went back
      stars: typed "6*7"

Each session is a file in `./sessions`, or in the folder that `--data` names. The exit code is 1
for a mistake in the lesson, a damaged session or a text that doesn't continue the session, and 2
for a wrong option or a file that can't be read or written.

## Writing a lesson

A lesson is a small part of Markdown, as in [lessons/python.md](lessons/python.md).

- `# Title` comes first, and any text after it goes on the opening screen.
- `## name` begins an exercise, and is its name in the record.
- Code goes between lines of three backticks or more. The closing line needs at least as many as the
  opening one, and can't be indented further, so code can have backticks of its own. Only a
  language's name, which isn't shown, can follow the opening backticks.
- `- text` is a choice. Choices come last, and an exercise with none takes a typed answer.

## What's proved, and what's tested

These are proved for every input. The proofs start from a lesson that has been read, and from the
text that's handed to a session.

- **Screens fit.** No response's screen is over its session's limit, counting its navigation and the
  notice of an invalid reply. A lesson is laid out for the limit of the request that loads it, and
  nothing is printed after a response, except a newline on a terminal.
- **Screens show the whole lesson.** The exercises come in order, each under its own name and
  number, between the opening and the closing. An exercise's screens show its lines in order, then
  its choices numbered from 1, and no other rows. A line that fits beside the longest navigation is
  whole. A longer one is in pieces that each have its indentation, and join up into the line.
- **A lesson that has room is laid out.** That's when, beside the longest navigation, each choice
  fits, and each line either fits or has text and 6 bytes to spare after its indentation.
- **A screen accepts what it shows.** Below its rows it names More, Back and a typed answer exactly
  when it accepts them. More and Back are accepted wherever there's a screen to go to, and nowhere
  else. A choice's number picks that choice, and every exercise's last screen takes an answer. A
  lesson's own text could still look like a choice or a key.
- **A reply is read against the latest response's screen.** The reply is exactly what the gateway
  added to the latest request, asterisks and all, and can only pick a choice that's on that screen.
  An answer goes into the history as it was typed or shown. A session's screens never change.
- **A repeat is harmless.** A request that a session has taken in is accepted when it comes again,
  whatever came between. It changes nothing, and gets the current screen. Only a text that neither
  continues the latest request nor leads up to it is refused as unrelated.
- **The lesson ends when it should.** A response begins with `END ` exactly when the student has left
  the closing screen, and with `CON ` until then.
- **The record is complete.** It has exactly one answer for each exercise that's behind the student,
  in the lesson's order, and so one for every exercise once they've finished. Those are the answers
  that they haven't gone back to. A request takes back at most the last one, and history only grows.
- **Saving comes first.** A response is printed only after the update of the session's file has
  succeeded. That the update writes the right bytes to the right file is only tested.

These are checked at run time, whenever a session's file is read, and a file that fails is refused
as damaged: its screens fit and lead to each other, its exercises have different names, the student
is on a screen that exists, and the answers are those of the exercises behind them. An edit to the
file that keeps to those, such as a changed line or choice number, isn't noticed.

These are only tested:

- That reading a lesson file keeps its lines, indentation and choices. It's proved only that each
  exercise has some lines, and a name of its own.
- Where a line is cut and where a screen ends, and whether a lesson with less room is refused.
- Saving a session and reading it back, with overlapping requests, kills, power cuts and a failing
  disk, and reading a file that the first release saved.
- The command line, which finds a session by its id, hands it the gateway's text and has the default
  limit, and what `screens` and `record` print.

Whole sessions are also compared with a model that reads only the screens' text, on generated
lessons, replies and repeats.

It hasn't been tried against a real gateway or handset. NOTES.md has the open questions.
