# Phone Menu Code Pager

This program lets students at a coding academy work through programming exercises on any mobile
phone, in the kind of text menu (USSD) that opens when you dial a short code. A teacher writes a
lesson in a text file. The program splits it into screens that fit the phone, keeps a record of each
student's answers, and lists them for the teacher. It doesn't mark them.

The program doesn't talk to phones itself. That's the job of a *gateway*, a service that connects
the phone network to the academy's server. A *call* lasts from when a student dials until the menu
closes. The gateway sends a *request* when they dial, and another after each reply that they type.
A request has the call's session id, and all of its replies so far, joined by asterisks. An answer
such as `6*7` can have asterisks too, so the program finds the new reply by comparing each request
with the one before.

## Running it

Build the program, and preview the screens of the sample lesson. Run these examples in order, from
the project's folder. They save their data in `./sessions`, so remove that before you repeat them.

    stet build
    tmp/main screens lessons/python.md --limit 140

The limit is the most bytes that a screen may have, and is 160 unless you give one. The program
calls itself `pager` in its messages, and `--help` lists its commands.

### Answering the gateway

The main job is `reply`, which the academy's server runs once for each request. Here a student
dials, sends `1` to start, types `6+7`, and sends `00` to go back.

    tmp/main reply lessons/python.md --session demo --text ''
    tmp/main reply lessons/python.md --session demo --text '1'
    tmp/main reply lessons/python.md --session demo --text '1*6+7'
    tmp/main reply lessons/python.md --session demo --text '1*6+7*00'

The last of those shows the first exercise again:

    CON Q1/3
    Was: 6+7
    Write an expression for 6 times 7.
    Type answer
    00:Back

Going back took their answer back, and the `Was:` line is a *reminder* of it. That stays on the
screen where the answer was given until they answer again, and shows a choice as `Was: choice 2`.
It gets only the room that the screen leaves of the call's limit. A typed answer that's too long, or
has a line break, is shortened and ends in `..`. If there's no room for that, or for the whole of a
choice's number, the line is left out.

Now the student types `6*7`.

    tmp/main reply lessons/python.md --session demo --text '1*6+7*00*6*7'

They get the first screen of the next exercise, and can send `0` for more of it:

    CON Q2/3
    What does this print?
    def fare(km, is_peak):
        total = 50
        if km > 5:
            total += (km - 5) * 10
            if is_peak:
    0:More 00:Back

Send the gateway whatever `reply` prints. By the usual USSD convention, `CON ` tells it to wait for
a reply, and `END ` tells it to hang up, as when the student chooses Finish on the last screen. Pass
the gateway's text as one argument, and never through a shell. If a request fails, repeat it or end
the call, since the next one would look like a single long reply.

### Reading the answers

`record` prints a call's answers, and where the student went back. With `--json` it prints JSON.

    tmp/main record --session demo

For the call above, it prints:

    Python basics (not finished)
    Answers:
      stars: typed "6*7"
    History:
      stars: typed "6+7"
      stars: went back
      stars: typed "6*7"

### Carrying on after a dropped call

An *attempt* is one pass through a lesson. It can span several calls, if you pass the student's
number with every request. `0712345678`, `254712345678` and `+254712345678` are one student.

    tmp/main reply lessons/python.md --session first --text '' --phone 0712345678
    tmp/main reply lessons/python.md --session first --text '1' --phone 0712345678
    tmp/main reply lessons/python.md --session first --text '1*6*7' --phone 0712345678
    tmp/main reply lessons/python.md --session second --text '' --phone 0712345678

The second call opens on the Resume screen:

    CON Resume?
    1: Carry on
    2: Restart

Carry on returns to the screen that the student was on, and Restart begins their next attempt. A
call opens this way if their latest attempt at the lesson is unfinished, and its limit is no higher
than the call's. Otherwise the call begins a new attempt.

A new call *closes* the student's earlier calls for that lesson, except those that finished it. Any
request of a closed call gets only `END Continued in a newer call.` A call's `record` covers its
whole attempt, or the one that it was offered if it never left the Resume screen.

### Listing the class

`class` lists every student's attempts at a lesson, and also takes `--json`. It needs a lesson that
can be read, but uses only its title.

    tmp/main class lessons/python.md

After the calls above, it prints:

    +254712345678 attempt 1: 1/3 answered, not finished
      stars: typed "6*7"

If a student's file is damaged or can't be read, `class` says so, lists the others and exits with 1.
If the folder that `--data` names is missing, or a folder of the data is a broken link, it names
that folder, prints no list and exits with 2. With no `--data` and no `./sessions`, the class is
empty.

### Files and exit codes

Each call has a file in `./sessions`, or in the folder that `--data` names. Below that, `students`
has a folder for each lesson, with a file for each student's attempts. It also has a small
`.arrival` file for each student, which keeps their calls in the order in which they came.

The exit code is 1 for a mistake in the lesson, a damaged file, a text that doesn't continue the
call, or a number that isn't the call's. It's also 1 if a student's file is lost during a call, or
replaced by a copy from before it. The call's replies are then refused with `the saved progress of
this call is missing`, and the student can dial again. The exit code is 2 for a wrong option, or a
file that can't be read or written.

## Writing a lesson

A lesson is a small part of Markdown, as in [lessons/python.md](lessons/python.md).

- `# Title` comes first, and any text after it goes on the opening screen.
- `## name` begins an exercise, and is its name in the record.
- Code goes between lines of three backticks or more. The closing line needs at least as many as the
  opening one, and can't be indented further, so code can have backticks of its own. Only a
  language's name, which isn't shown, can follow the opening backticks.
- `- text` is a choice. Choices come last, and an exercise with none takes a typed answer.
- Outside code, a `-` or `##` is refused if it's indented, or if the space after it isn't a plain one
  or a tab. So is a line that begins with `~~~`. `-1`, `##x` and `### x` are text.

## What's proved, and what's only tested

`stet prove --thorough` proves these rules, for every lesson that has been read and every reply:

- **Every screen fits its call's limit,** along with its navigation and any reminder.
- **The screens show the whole lesson, in order.** Each piece of a line that's cut keeps the line's
  indentation.
- **A reply is read against the latest screen.** The reply is exactly what the gateway added,
  asterisks and all. It can only pick a choice that's on that screen, and More, Back and a typed
  answer work exactly where the screen offers them.
- **A repeated request is harmless** if it answered one of the lesson's screens. As long as its call
  isn't closed, it's accepted however late it comes, changes nothing, and gets the current screen.
- **The record has exactly one answer for each exercise that the student has passed.** Going back
  takes back only the last one, the history only grows, and a new attempt leaves the others alone.
- **A reminder is of the latest answer** to that exercise in this attempt, and changes nothing about
  what a reply means.
- **The Resume screen opens a call when it should,** and its two keys do what it says.
- **Once a student's newer call has begun, an older one can't move the lesson.** Nor can an older
  call close the newest, unless an early build saved one of them without the time at which it came.
- **A reply never begins a call that the student's file has lost.** That also leaves out the calls
  of early builds.
- **A screen is printed only after a save has succeeded.**

The proofs take one request at a time, and assume that it finds its call and its student as they
were last saved. That and the following are only tested, by `stet test --thorough --scripts`:

- A lesson file is read as it was written, and a slip in its spacing is refused.
- The right bytes are saved in the right file, even when requests overlap, the program is killed,
  the power is cut or the disk fails. Files from earlier builds still open.
- Each call is saved with its first text and the time at which it came, which is what makes one
  call the newest. It's proved only that two calls' times put them in the right order.
- The forms of a number are one student, and a student's calls leave everyone else's alone.
- An earlier call is told rightly whether it's closed or finished.
- The Resume screen copes with repeats and invalid replies, and doesn't come back later in the call.
- Lines, screens and reminders are cut in the right places.
- The options reach the right code, and `screens`, `record` and `class` print what they should.

Each time a saved file is read, the program checks that it holds together: that its screens fit, for
instance, and its answers are those of the exercises passed. A file that fails is refused as
damaged. An edit that passes, such as a changed answer, isn't noticed.

The program hasn't been tried with a real gateway or phone, and it can't tell whether a screen
reached the phone. [NOTES.md](NOTES.md) has the finer rules, and the known limits.
