# Reviews

## 2027-01-08, at 20e73fd

### What I tried

- 73,600 requests on 368 generated lessons, against a separate model of the rules for replies. They
  had several students, limits and calls, lesson edits, late and overlapping repeats, and 4,324
  kills, each followed by a repeat. Every screen, reminder, history and list of attempts agreed.
- Odd answers, ids and numbers, and lessons with CR LF, a byte-order mark, other Markdown, or
  another lesson inside.
- Saved files that were cut short, edited, replaced or removed, writes that fail, a data folder
  behind a link, and a lesson from a pipe.
- A lesson of 50,000 exercises, one of 600,000 lines, and 1,000 attempts by one student. None was slow.

### Bug: after two failed first requests, the older call can shut out the newer one

A student makes call `a` and then call `b` while their file can't be written. The fault clears, and
the gateway repeats both requests in order, as README.md tells it to. In bash, in an empty folder,
with a limit on file size standing in for a nearly full disk:

    printf '# Sums\n## stars\nWrite 6 times 7.\n## half\nWhat is 8 // 2?\n- 2\n- 4\n' > sums.md
    dial() { pager reply sums.md --phone 0712345678 --session "$1" --text "$2"; }
    dial old ''; dial old 1; dial old '1*6*7'
    (ulimit -f 1; dial a ''; dial b '')  # both exit with 2
    dial a ''; dial b ''                 # the repeats
    dial a 1; dial a '1*00'

**Right answer:** the repeat of `b` gets `CON Resume?`, and `a` can't move the lesson. `b` is the
newest call, since its first request arrived last both times. So NOTES.md's limit on requests that
arrive out of order doesn't apply, and its rules 9 and 10 do: a call is ended only by finishing or
by a newer call, and only the newest moves the lesson.

**What it did:** `a` got `CON Resume?`. `b` got `END Continued in a newer call.` with exit 0, though
there's no newer call, and `record --session b` found no record. `a` then carried on and took back
`6*7`, so `class` showed `0/2 answered`. With the repeats in the other order, it's right. It takes
two failures, and no history is lost.

### Gaps for the owner to decide

I saw each of these, and count none as a bug. The first group is named in README.md or NOTES.md,
and the owner has already accepted some of it.

- **A reused session id** with no `--phone` gets the old call, even under another lesson. Since
  reminders, that can show someone else's answer: the first screen had `Was: secret`. If the old
  call had finished, the new caller is told `END Answers saved. Asante!` at once.
- **Going on after a failed request** records a wrong answer. If the save failed, `7` sent twice is
  recorded as `7*7`. If only the printing failed, `2` sent twice also picks choice 2 of the next
  exercise, which the student never saw.
- **Restoring an older copy of a student's file during a call** does the same: the replies `42` and
  `2` were recorded as the answer `42*2`. An answer that's edited in a file isn't noticed either.
- **A line that looks like a choice** misleads: under the code `2: print(y)`, `2` chose `line 1`.
- **A tab in a string changes the exercise.** `len("a<tab>b")` was shown with four spaces. A long
  run of spaces that's cut gives rows of just `..`, and Python's `...` looks like a cut line.
- **A GSM network may cut off the navigation.** Six lines of `a[i][j] = {b[i], b[j]}` make a screen
  of 157 bytes, which by NOTES.md's count is 217 GSM characters.
- **`00` can't be an answer.** It goes back, and so takes back the previous exercise's answer.
- **One call with a lower limit ends an attempt without asking.** After a call at 159, the attempt
  that began at 160 can't be carried on, even at 160. Its answers stay in `class`.
- **A first request that's held up** closes the call that the student is really on.
- **A reminder can be of little use, or vanish.** At the default limit, under a question of 122
  bytes, `50+(km-5)*10` is `Was: 50+(k..`, and `Was: 50..` under "Invalid". In sums.md at
  `--limit 52`, `Was: choice 2` goes under "Invalid", where the ticket says that it stays.

These aren't named there:

- **A student's file that has gone missing** isn't reported. Their call went back to Welcome with
  exit 0, as attempt 1.
- **A slip in a lesson's markup can change it without warning.** ` - 1` above `- 2` isn't a choice,
  ` ## b` joins the exercise before it, and `## comment` in a `~~~` block begins an exercise.
  `pager screens` does show these.
- **`712345678` and `+2540712345678`** are accepted, and neither is the student `0712345678`.

## 2027-01-08, a second look, at 8f8b69b

The code hasn't changed since the review above, and its bug is still there.

### What I tried

- Requests that wait behind a slow save, which found the bug below.
- A disk error, a full disk or a kill at each system call of 13 commands that could meet one, 4,143
  runs in all, each followed by a repeat. No screen or record was wrong.
- 200 random runs that changed from a build of a2c03cd or 0fccee6 to today's part of the way through.
  Apart from reminders, every screen, record and class list matched the old build's.
- `class` and `record`, 1,322 times each, while four students replied. None failed.
- 100,000 other students. A reply took 1.9 ms, against 1.8 ms without them, and `class` took 0.7 s.
- Replies and ids that look like options or paths, the extremes of `--limit` and of an id's length,
  links inside the data folder, and lessons with odd fences, spaces and encodings.

### Bug: after a slow save, the older of two waiting calls usually shuts out the newer

The disk stalls for 8 seconds while a student's answer is being saved. They dial again (`a`), get
nothing, and dial once more (`b`). In bash, in an empty folder, with strace supplying the stall:

    printf '# Sums\n## stars\nWrite 6 times 7.\n## half\nWhat is 8 // 2?\n- 2\n- 4\n' > sums.md
    dial() { $slow pager reply sums.md --phone 0712345678 --session "$1" --text "$2"; }
    dial old ''; dial old 1
    slow='strace -o /dev/null -e inject=pwrite64:delay_enter=8s' dial old '1*6*7' &
    sleep 1; dial a '' &
    sleep 6.5; dial b '' &
    wait
    dial b 1; dial a 1; dial a '1*00'

**Right answer:** `b`'s `1` gets `CON Q2/2`, and `a` is closed. TICKET.md says that the newest call
is "the one whose first request arrived last", and `b`'s reached the program 6.5 seconds after
`a`'s. So rules 9 and 10 of NOTES.md apply. I don't read its limit on a request that's "held up" as
covering this: the gateway delivered both in order, and only the program kept them waiting.

**What it did:** in 18 of 20 runs, `b` was shown `CON Resume?`, and its `1` then got
`END Continued in a newer call.` The older `a` carried on and took back `6*7`, so `class` showed
`0/2 answered`. With the calls 2 and 5 seconds apart, `b` was closed in 15 and 18 of 20 runs. With a
stall of 5 seconds, which is over before `b` arrives, all 20 runs were right.

Unlike the first review's bug, this needs no failed or repeated request. No history is lost, and the
student can dial again.

### Gaps for the owner to decide

I saw each of these, and count none as a bug. They aren't in the first review's list.

- **One More too many is an answer.** A student who pages with `0` and sends it once more on a typed
  exercise's last screen has `0` recorded, and moves on. NOTES.md has this rule, and Back undoes it.
- **A lesson file that's cut short,** as while it's being copied, is taken as the lesson if a call
  begins then. The attempt kept `What is 8 //`, with no choices, after the file was whole again, and
  Carry on led back to it. Only Restart gets the student the real lesson.
- **Restoring an older copy of a student's file reopens calls that were closed since.** A late
  request of one was taken for a new call, and ended the call that the student was on. Before that,
  `record` said that the old call's file didn't exist, though it did. NOTES.md names restoring as the
  remedy for a damaged file.
- **`class` can't tell an empty class from missing data.** With a data folder that's a broken link,
  it prints nothing and exits with 0. A student whose file is a broken link is silently left out.
- **A no-break space after `-` or `##`,** as in text pasted from a web page, makes the line plain
  text. Choices became a typed question, and two exercises became one. `pager screens` shows it, but
  the lines look right in an editor.
