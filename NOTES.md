# Notes

## Open questions
- **Which gateway?** The spec names none. The program follows the usual USSD convention: a session id, the replies so far as one text, and a response that begins with `CON ` or `END `.
- **What does the limit count?** It counts the screen's UTF-8 bytes, without the `CON ` or `END ` that the gateway strips. A network that counts GSM characters charges two for each of `[]{}|\^~`, and sends far less of a screen with a character outside its alphabet, so such lessons need a lower limit.
- **Are answers marked?** The spec asks only for a record, so a lesson has no correct answers.
- **Does a student who dials again carry on?** No. A new session id starts the lesson again, and the earlier session keeps its record.
- **Does the gateway ever use an id again?** The program assumes not. A reused id looks like a late repeat, so the new caller gets the old session, even under another lesson, and is told "Answers saved" if it had finished. On a disk that ignores case, ids mustn't differ only in case either. The alternative is to expire sessions, which needs the gateway's time limit.
- **Does the gateway go on after a request that failed?** The program assumes that it repeats the request or hangs up. Whatever a request adds to the latest one that was saved is a single reply, so if the student is asked again, `7` and `7` are recorded as `7*7`. The text alone can't tell those apart.
- **Should a first reply of `*1` start the lesson?** A blank first reply leaves the gateway's text empty, so it looks like a repeat and gets no notice. A `1` after it arrives as `*1`, just as if that had been typed, so it's invalid and has to be sent again. The alternative is to drop that asterisk, and so accept a typed `*1` too.
- **Should a line that looks like a choice or a key be refused?** It's shown as it was written. So with the code `2: print(y)` above the choice `2: line 1`, a student who means the code picks the choice. Python's `...` can also pass for the rest of a cut line. The alternative is to refuse such lessons, which would rule out numbered listings.

## Rules that must always hold
1. Every screen fits the byte limit, with its navigation choices included.
2. Paging loses none of an exercise, and each line of code keeps its indentation.
3. What I send is read against the screen that I saw. It never picks a choice that wasn't on it.
4. A request that the gateway repeats, at once or later, never moves my lesson on twice, and is never refused.
5. My answer is recorded as I typed it, asterisks and all.
6. Going back takes back just my last answer, and nothing is ever erased from my history.
7. Once I've seen the next screen, my answer has been saved.
8. The keys that my screen names are the ones that work on it.
9. My session ends only when I finish, and then I have exactly one answer for each exercise.

## Other rules
- A lesson opens with a Start screen and closes with a Finish screen, from which the last answer can still be changed. Nothing changes a finished session.
- `0` is More and `00` is Back. Where an answer is typed there's no More, so `0` is an answer, but `00` can never be one.
- Choices are numbered through the whole exercise, and a number works only on the screen that shows it.
- Back returns to the screen that the student came from. If that's in an earlier exercise, its answer is taken back until they answer again.
- A reply that the screen doesn't accept, such as a blank one, shows that screen again under the heading "Invalid". It isn't recorded, and nor is paging.
- Spaces around a key are ignored, and those around a typed answer are kept. Bytes that aren't UTF-8 are kept as private-use characters.
- A repeated request, even an old one, gets the current screen, since the next reply is read against that.
- Text in a session's first request answers no screen, and isn't read.
- A session keeps the lesson and the limit that it began with. Session files are never removed.
- A session's id is any text but an empty one. It names a file, so one of over 83 bytes may be refused, or over 250 if it's all letters and digits.
- A line is cut only if it's too long for a screen of its own beside the longest navigation. Each later piece has its indentation and `..`, and spaces at the cut begin that piece. A run of spaces that fills a piece has nothing after it to show its length.
- A lesson is refused if a choice doesn't fit on one screen, or a line's indentation leaves no room for its text. The limit can't be below 32 bytes, which the program's own screens need.
- Tabs become spaces, at stops of 4, and any other kind of space in a line's indentation becomes a plain one. Spaces at the end of a line are dropped, and so are blank lines outside code. Other control characters are refused.
- A response ends with a newline only on a terminal, so that the gateway gets no extra byte.
