# Notes

## Open questions
- **Which gateway?** The spec names none. The program follows the usual USSD convention: a session id, the replies so far as one text, and a response that begins with `CON ` or `END `.
- **What does the limit count?** It counts the screen's UTF-8 bytes, without the `CON ` or `END ` that the gateway strips. A network that counts GSM characters charges two for each of `[]{}|\^~`, and sends far less of a screen with a character outside its alphabet, so such lessons need a lower limit.
- **Are answers marked?** The spec asks only for a record, so a lesson has no correct answers.
- **Does a student who dials again carry on?** No. A new session id starts the lesson again, and the earlier session keeps its record.

## Rules that must always hold
1. Every screen fits the byte limit, with its navigation choices included.
2. Paging loses none of an exercise, and each line of code keeps its indentation.
3. What I send is read against the screen that I saw. It never picks a choice that wasn't on it.
4. A request that the gateway repeats, at once or later, never moves my lesson on twice.
5. My answer is recorded as I typed it, asterisks and all.
6. Going back takes back just my last answer, and nothing is ever erased from my history.
7. Once I've seen the next screen, my answer has been saved.
