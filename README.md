# Phone Menu Code Pager

`pager` lays programming exercises out as phone menu (USSD) screens within a byte limit. Given the
gateway's text of all replies so far, it finds the new one, prints the next screen, and keeps a
record of the student's answers and of where they went back.

## Running it

Build it with `stet build`, and copy `tmp/main` to your PATH as `pager`.

Preview every screen of a lesson. The limit is 160 bytes unless you give one.

    pager screens lessons/python.md --limit 140

Run `reply` for each of the gateway's requests, and send back what it prints: `CON ` and a screen,
or `END ` once the lesson is over. Pass the text as one argument, and never through a shell.

    pager reply lessons/python.md --session demo --text ''
    pager reply lessons/python.md --session demo --text '1'
    pager reply lessons/python.md --session demo --text '1*6+7'
    pager reply lessons/python.md --session demo --text '1*6+7*00'
    pager reply lessons/python.md --session demo --text '1*6+7*00*6*7'

The student started, typed `6+7`, went back, and typed `6*7`. The last of those prints:

    CON Q2/3
    What does this print?
    def fare(km, is_peak):
        total = 50
        if km > 5:
            total += (km - 5) * 10
            if is_peak:
    0:More 00:Back

`pager record --session demo` prints the record, and with `--json` it prints it as JSON.

    Python basics (not finished)
    Answers:
      stars: typed "6*7"
    History:
      stars: typed "6+7"
      stars: went back
      stars: typed "6*7"

Each session is a file in `./sessions`, or in the folder that `--data` names. The exit code is 1
for a mistake in the lesson, a damaged session or a text that doesn't continue the session, and 2
for a wrong option or a file that can't be read or written.

## Writing a lesson

A lesson is a small part of Markdown, as in [lessons/python.md](lessons/python.md).

- `# Title` comes first, and any text after it goes on the opening screen.
- `## name` begins an exercise, and is its name in the record.
- Code goes between lines of three backticks.
- `- text` is a choice. Choices come last, and an exercise with none takes a typed answer.

## What's proved, and what's tested

These are proved for every input:

- No response's screen is over its session's limit, counting its navigation and the notice of an
  invalid reply. A saved session is checked for this as it's read.
- Each piece of a wrapped line has the line's indentation, and the pieces join up into the line.
  Dividing rows among screens loses, repeats and reorders none. More and Back are accepted wherever
  there's a screen to go to, and nowhere else.
- The new reply is exactly what the gateway added to the latest request, asterisks and all.
- A reply is read against the screen of the session's latest response, and can only pick a choice
  that's on it. An answer goes into the history as it was typed or shown. A session's screens never
  change.
- A request that a session has taken in changes nothing when it comes again, whatever came between.
- History only grows, and an answer is listed as standing exactly when the student hasn't since
  gone back to its exercise.

These are only tested:

- Reading a lesson file, and turning its exercises into rows, in order and under the right names.
- That a screen's last line names the navigation keys that it accepts.
- Saving a session before its screen is printed, and reading it back, with overlapping requests,
  kills, power cuts and a failing disk.
- The command line and the printed record.

It hasn't been tried against a real gateway or handset. NOTES.md has the open questions.
