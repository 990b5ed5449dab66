# Notes

## Rules that must always hold
These are in a student's words.

1. Every screen fits the byte limit that its call began with, with its navigation choices included.
2. Paging loses none of an exercise, and each line of code keeps its indentation.
3. A slip in a lesson's spacing never silently loses a choice or an exercise.
4. What I send is read against the screen that I saw. The keys that it names are the ones that work, and I never pick a choice that wasn't on it.
5. A request that the gateway repeats, at once or later, never moves my lesson on twice, and is never refused.
6. A reply never starts my call again.
7. My answer is recorded as I typed it, asterisks and all. When I finish, I have exactly one for each exercise.
8. Going back takes back just my last answer. Nothing is ever erased from my history, and all of my attempts are kept.
9. Once I've seen the next screen, my answer has been saved. However my call ended, even with the program killed in the middle of a request, it's there when I carry on.
10. My call is ended only when I finish, or make a newer call for that lesson. An older call never ends it, however long either waited or however often it failed.
11. Only my newest call can move my lesson. Nothing from an earlier call does, however late, repeated or overlapping, and nothing from another student's.
12. A reminder is only ever of my own latest answer to that exercise, in this attempt. It changes nothing about what my keys do, or what's recorded.
13. My replies don't get slower as other students are added.

## Other rules

### Lessons and screens
- A line is cut only if it's too long for a screen of its own beside the longest navigation. Each later piece has its indentation and `..`, and spaces at the cut begin that piece. A run of spaces that fills a piece has nothing after it to show its length.
- A lesson is refused if a choice doesn't fit on one screen, or a line's indentation leaves no room for its text. Beside the longest navigation, 6 bytes after the indentation are always enough. The limit can't be below 32 bytes, which the program's own screens need.
- Tabs become spaces, at stops of 4, and any other kind of space in a line's indentation becomes a plain one. Spaces at the end of a line are dropped, and so are blank lines outside code. Other control characters are refused.
- A slip in spacing is refused in the introduction too, and where nothing follows the `-` or `##`. A space with no width counts as one.
- A response ends with a newline only on a terminal, so that the gateway gets no extra byte.

### Replies
- The last answer can still be changed from the Finish screen. Nothing changes a finished attempt.
- Where an answer is typed there's no More, so `0` is an answer, but `00` can never be one.
- Choices are numbered through the whole exercise, and not from 1 on each screen.
- Back returns to the screen that the student came from. If that's in an earlier exercise, that exercise counts as unanswered until they answer it again.
- A reply that the screen doesn't accept, such as a blank one, shows that screen again under the heading "Invalid". It isn't recorded, and nor is paging.
- Spaces around a key are ignored, and those around a typed answer are kept. Bytes that aren't UTF-8 are kept as private-use characters.
- Text in a call's first request answers no screen, and isn't read.

### Calls
- A call keeps the lesson and the limit that it began with, whatever its later requests name. Saved files are never removed.
- A session id is any text but an empty one. It names a file, so one of over 83 bytes may be refused, or over 250 if it's all letters and digits.
- A phone number is 7 to 15 digits, the first not 0, with an optional `+`. A `0` and exactly nine digits means `+254` and those nine. It's always printed with its `+`.
- Each request has to name the same student as its call's first did, or none if that named none. That's checked first, even for a call that's closed. A call with no number always starts at Welcome, closes no other, and isn't in a class.
- Lessons are the same if their titles are, byte for byte.
- A new call needs a lesson that can be laid out at its limit, even to carry on, since it may restart. If it's refused, it closes nothing.
- A student's newest call is the one whose first request reached the program last, however long it waited, and whatever the date is set to. A first request that saved nothing of its call counts from its repeat.
- An older call whose first request is waiting, or failed part of the way, may still begin, until a newer one has. After that it's closed, and has no record. It has none before it begins, either.
- Only a call's first request, or a repeat with the same text, can begin it. Any other request of a call that the student's file doesn't know changes nothing. It's told that it's closed if the file has a later call, and more calls than when this one came. Otherwise it's told that its progress is missing. So a call that no later one has overtaken is never told that it's closed.
- Early builds saved a call without the time or the text of its first request. Such a call can be begun by any request, unless another has begun since it was saved.
- If a student's file is damaged, is a broken link or can't be read, their requests for that lesson are refused until it's restored. If their `.arrival` file is damaged, their new calls are refused until it's removed.

### Resume and reminders
- Carry on shows the screen that the student was on, without any "Invalid", and the attempt keeps its own screens. Restart takes the lesson and limit that the call began with. Nothing on the Resume screen goes into the history.
- A reminder goes under the heading, or under "Invalid", where it may have less room. It may have more in a later call with a higher limit.
- If not even the first character of a typed answer can be shown, there's no reminder. The early screens of a long exercise are usually nearly full, so a choice on one of them often gets none.

## Limits
- The gateway gives no time or sequence number, so calls are ordered by when they reach the program. If an earlier call's first request is held up on the way until after a later call's, it looks like a new call and closes the later one. So does its repeat, if the first request has saved nothing by then. No answer is lost, and the student can dial again.
- Arrivals are timed by the machine's uptime, so one machine has to take all of a student's requests. After a restart, a new call is taken for an older one if the uptime passes that of the student's previous call in the moment before the new one is saved. They can dial again.
- The limit counts the screen's UTF-8 bytes, without the `CON ` or `END ` that the gateway strips. A network that counts GSM characters charges two for each of `[]{}|\^~`, and sends far less of a screen with a character outside its alphabet, so such lessons need a lower limit.
- The gateway mustn't use an id again. A reused id is taken for the old call, even under another lesson, or is refused if it names another student. With no number, the new caller may then be reminded of the old one's answer. On a disk that ignores case, ids mustn't differ only in case either.
- A call with no number has only its session's file. If that's lost, or if a student's call loses both of its files, the next reply looks like a first request, and starts the call again.
- Whatever a request adds to the latest one that was saved is a single reply. So if the gateway goes on after a failed save, and asks the student again, `7` and `7` are recorded as `7*7`. If only the printing failed, the second `7` is read against a screen that they never saw.
- A blank first reply leaves the gateway's text empty, so it looks like a repeat and gets no notice. A `1` after it arrives as `*1`, so it's invalid and has to be sent again.
- A line that looks like a choice or a key is shown as it was written. So with the code `2: print(y)` above the choice `2: line 1`, a student who means the code picks the choice. An answer after `Was: ` can look like one too, and Python's `...` can pass for the rest of a cut line.
- If a student's file is replaced by a copy from earlier in the same call, the replies since then are taken as one, such as `42*2`. A late repeat of the first request of a call that the copy doesn't know begins that call again, even if it had been closed.
- One call with a lower limit ends an unfinished attempt without asking. It can't be carried on afterward, even at its own limit, though its answers are kept.
- A lesson file that's cut short when a call begins, as while it's being copied, is taken as the lesson, and the attempt keeps it. Restart in a later call gets the whole one.
- `712345678` and `+2540712345678` are accepted as numbers, and neither is the student `0712345678`.
- One More too many, on the last screen of a typed exercise, is recorded as the answer `0`. Back takes it back.
- A tab inside a string in a lesson's code becomes spaces too, which can change the exercise.
