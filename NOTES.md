# Notes

## Open questions
- **Should the newest call ever be told that it's closed?** The ticket says that a call which the student's file doesn't know is still told so wherever it was before. That could include the newest call, if it sends a reply after a failed first request and an older call has begun, or if a restored file has only older calls. Rules 9 and 16 outrank that, so there it's told that its progress is missing.

## Rules that must always hold
1. Every screen fits the byte limit that its call began with, with its navigation choices included.
2. Paging loses none of an exercise, and each line of code keeps its indentation.
3. What I send is read against the screen that I saw. It never picks a choice that wasn't on it.
4. A request that the gateway repeats, at once or later, never moves my lesson on twice, and is never refused.
5. My answer is recorded as I typed it, asterisks and all.
6. Going back takes back just my last answer, and nothing is ever erased from my history.
7. Once I've seen the next screen, my answer has been saved. However my call ended, even with the program killed in the middle of a request, it's there when I carry on.
8. The keys that my screen names are the ones that work on it.
9. My call is ended only when I finish, or make a newer call for that lesson. When I finish, I have exactly one answer for each exercise.
10. Only my newest call can move my lesson. Nothing from an earlier call does, however late, repeated or overlapping, and nothing from another student's.
11. All of my attempts are kept.
12. My replies don't get slower as other students are added.
13. A reminder is of my own latest answer to that exercise, in this attempt, and never of any other.
14. A reminder changes nothing about what my keys do, or what's recorded.
15. A slip in spacing never silently loses a choice or an exercise.
16. My newest call is never ended by an older one, however long either waited or however often it failed.
17. A reply never starts my call again.

## Other rules
- A lesson opens with a Start screen and closes with a Finish screen, from which the last answer can still be changed. Nothing changes a finished session.
- `0` is More and `00` is Back. Where an answer is typed there's no More, so `0` is an answer, but `00` can never be one.
- Choices are numbered through the whole exercise, and a number works only on the screen that shows it.
- Back returns to the screen that the student came from. If that's in an earlier exercise, its answer is taken back until they answer again.
- A reply that the screen doesn't accept, such as a blank one, shows that screen again under the heading "Invalid". It isn't recorded, and nor is paging.
- Spaces around a key are ignored, and those around a typed answer are kept. Bytes that aren't UTF-8 are kept as private-use characters.
- A repeated request, even an old one, gets its call's current screen, since the next reply is read against that.
- Text in a session's first request answers no screen, and isn't read.
- A call keeps the lesson and the limit that it began with, whatever its later requests name. Saved files are never removed.
- A session's id is any text but an empty one. It names a file, so one of over 83 bytes may be refused, or over 250 if it's all letters and digits.
- A line is cut only if it's too long for a screen of its own beside the longest navigation. Each later piece has its indentation and `..`, and spaces at the cut begin that piece. A run of spaces that fills a piece has nothing after it to show its length.
- A lesson is refused if a choice doesn't fit on one screen, or a line's indentation leaves no room for its text. The limit can't be below 32 bytes, which the program's own screens need.
- Tabs become spaces, at stops of 4, and any other kind of space in a line's indentation becomes a plain one. Spaces at the end of a line are dropped, and so are blank lines outside code. Other control characters are refused.
- A slip in spacing is refused in the introduction too, and where nothing follows the `-` or `##`. A space with no width counts as one.
- A response ends with a newline only on a terminal, so that the gateway gets no extra byte.
- A lesson has no correct answers, so answers are recorded and not marked.

### Students and attempts
- A phone number is 7 to 15 digits, the first not 0, with an optional `+`. A `0` and exactly nine digits means `+254` and those nine. It's always printed with its `+`.
- Each request has to name the same student as its call's first did, or none if that named none. That's checked first, even for a call that's closed. A call with no number always starts at Welcome, closes no other, and isn't in a class.
- Lessons are the same if their titles are, byte for byte. A student's attempts at one are numbered from 1.
- A new call opens on the Resume screen if the student's latest attempt is unfinished and its limit is no higher than the call's. Otherwise it begins a new attempt. Only the latest attempt can be carried on.
- Carry on shows the screen that the student was on, without any "Invalid", and the attempt keeps its own screens. Restart begins the next attempt, with the lesson and limit that the call began with. Nothing on the Resume screen goes into the history.
- A new call's first request closes the student's earlier calls for that lesson, except those that finished it. Every later request of a closed call changes nothing, and gets `END Continued in a newer call.`
- A new call needs a lesson that can be laid out at its limit, even to carry on, since it may restart. If it's refused, it closes nothing.
- A student's newest call is the one whose first request reached the program last, however long it waited, and whatever the date is set to. A first request that saved nothing of its call counts from its repeat.
- An older call whose first request is waiting, or failed part of the way, may still begin, until a newer one has. After that it's closed, and has no record. It has none before it begins, either.
- Only a call's first request, or a repeat with the same text, can begin it. Any other request of a call that the student's file doesn't know changes nothing. It's told that it's closed if the file has a later call, and more calls than when this one came. Otherwise it exits with 1.
- A call that was saved before calls had arrivals can be begun by any request, unless another has begun since it was saved.
- If a student's `.arrival` file is damaged, their new calls are refused until it's removed.
- A call's record is that of its whole attempt, or of the one that it was offered if it never left the Resume screen.
- `class` needs a lesson that can be read, but uses only its title. It reports a student whose file is damaged, is a broken link or can't be read, lists the others, and exits with 1. That student's requests for the lesson are refused until the file is restored.

### Reminders
- While an exercise's answer is taken back, the screen where it was given has a line under its heading, or under "Invalid": `Was: ` and the typed answer, or `Was: choice 2`. It's there however the student reaches that screen, and on no other. The exercise still counts as unanswered.
- A reminder gets the bytes that the screen, as it's shown, leaves of the current call's limit. So it may have less room under "Invalid", and more in a later call with a higher limit.
- A typed answer that doesn't fit, or has a line break, is shown as far as it can be on one line, and then `..`. If not even its first character can be shown, there's no reminder.
- A choice's reminder is whole or left out, since part of a number would name another choice.
- No room is kept for a reminder. The early screens of a long exercise are usually nearly full, so a choice on one of them often gets none.

### Limits
- The gateway gives no time or sequence number, so calls are ordered by when they reach the program. If an earlier call's first request is held up on the way until after a later call's, it looks like a new call and closes the later one. So does its repeat, if the first request has saved nothing by then. No answer is lost, and the student can dial again.
- Arrivals are timed by the machine's uptime, so one machine has to take all of a student's requests. After a restart, a new call is taken for an older one if the uptime passes that of the student's previous call in the moment before the new one is saved. They can dial again.
- The gateway has to follow the usual USSD convention: a session id, the replies so far as one text, and a response that begins with `CON ` or `END `.
- The limit counts the screen's UTF-8 bytes, without the `CON ` or `END ` that the gateway strips. A network that counts GSM characters charges two for each of `[]{}|\^~`, and sends far less of a screen with a character outside its alphabet, so such lessons need a lower limit.
- The gateway mustn't use an id again. A reused id is taken for the old call, even under another lesson, or is refused if it names another student. On a disk that ignores case, ids mustn't differ only in case either.
- A call with no number has only its session's file. If that's lost, or if a student's call loses both of its files, the next reply looks like a first request, and starts the call again.
- After a request that failed, the gateway has to repeat it or hang up. Whatever a request adds to the latest one that was saved is a single reply, so if the student is asked again, `7` and `7` are recorded as `7*7`.
- A blank first reply leaves the gateway's text empty, so it looks like a repeat and gets no notice. A `1` after it arrives as `*1`, so it's invalid and has to be sent again.
- A line that looks like a choice or a key is shown as it was written. So with the code `2: print(y)` above the choice `2: line 1`, a student who means the code picks the choice. Python's `...` can also pass for the rest of a cut line.
- If a student's file is replaced by a copy from earlier in the same call, the replies since then are taken as one, such as `42*2`. A late repeat of the first request of a call that the copy doesn't know begins that call again, even if it had been closed.
- A lesson file that's cut short when a call begins, as while it's being copied, is taken as the lesson, and the attempt keeps it. Restart in a later call gets the whole one.
- `712345678` and `+2540712345678` are accepted as numbers, and neither is the student `0712345678`.
- One More too many, on the last screen of a typed exercise, is recorded as the answer `0`. Back takes it back.
- A tab inside a string in a lesson's code becomes spaces too, which can change the exercise.
