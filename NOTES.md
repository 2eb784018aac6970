# Notes

## Open questions
None.

## Rules that must always hold
A line's examples are those of its layout, if that has two or more. Otherwise they're all of the file's.

1. Every rule that's offered for a line reproduces all of that line's examples exactly.
2. A line that its rule can't handle stays unchanged, and is marked.
3. If the simplest rules that fit a line's examples disagree about it, it isn't rewritten until I've answered.
4. If a rule fits a line's examples, I'm offered it for that line, and no equally simple one is overlooked. If the search can't finish, I'm told so and offered nothing.
5. A prediction only gets into my file once I've accepted it, and never replaces what I typed.
6. Saving never damages my file: lines that I didn't change stay the same to the byte, and a save that fails leaves a whole file.
7. `a` never rewrites a line that's marked `~`, or that would be if it were open.
8. The editor never replaces my file until a whole copy of what I opened is safely beside it.
9. Making a copy never replaces or changes anything that was already there.
10. Once a layout has two examples, retyping, answering, keeping or resetting lines of other layouts never changes its marks or predictions.
11. `a` never rewrites a line whose layout has no example.
12. Updating never changes a line that I typed, chose or kept.
13. One `u` takes back all that one `a` or `A` did.
14. `A` rewrites a line that's marked `~`, or that would be if it were open, only once I've said yes.
15. Saying yes to overwriting never replaces someone else's change until a whole copy of it is safely on the disk.

## Other rules
- The simplest rule is the one that costs least: 2 to take a part of the line, 3 to take a run of parts or a phrase, 1 more to change what was taken, and 3 for each letter or digit of fixed text. Fixed spaces and punctuation are free.
- A line that only some of the rules can handle is marked `?`.
- If no rule fits an open line's examples, or the search gives up, it's marked `!` if its layout has two or more examples, and otherwise `+`.
- If what she types or chooses leaves its layout with two or more examples and no rule, she stays on that line and is asked nothing. She can undo, or keep the odd line as a one-off that isn't an example. After a layout's first example she moves on, even if no rule then fits the whole file.
- A prediction for a line whose layout has no example is marked `~`. A line that's kept or accepted isn't an example.
- `K` keeps every open line of the selected line's layout, whatever the selected line's own mark, and even before there are two examples. If none is open, it says that it kept 0, and there's nothing to undo.
- Any Unicode white space cuts a line for its layout, but only 0 to 9 begin a number.
- A save replaces the file that has the name which she opened. Another hard link to it keeps the old notes.
- No rule is offered, no open line is marked, and no accepted line is to check, until the file has two examples. An answer to a question is an example too.
- The rule that's shown in words is one of the simplest. Predictions need all of them to agree.
- An accepted line is out of date if it would have a different prediction, were it open. It keeps its text until `a` or `A` gives it that prediction, and it stays `✓`. One that would have no prediction stays as it is, and she isn't asked about it.
- On a line that's to check, Enter and `k` go by the text that she accepted, and Space does nothing. The title bar counts it as done.
- Rules always read the lines as they were when the file was opened, even after a save.
- A rule can't handle a line if a part that it takes is missing or empty, if it pads something that isn't a number, or if it takes the initial of something that doesn't begin with a letter. A run of fields can pass over an empty one, but can't begin or end on one. Whatever a rule doesn't take is left out of the prediction.
- Padding never cuts a number that's too long, and pads only the whole part of 45.5.
- Capitalizing leaves a letter small after a digit, or after an apostrophe inside a word: 5th, John's, but also O'brien.
- A run of parts can be any length, but begins and ends within ten parts of an end of the line.
- The search gives up after trying 3,000,000 pieces, which takes under a second. Listing the pieces beforehand isn't counted, and takes longer the longer the examples are. Only very repetitive examples, such as rows of zeros, have got there.
- Predicting isn't limited either. Its time goes by the size of the file, however wide the rows are, unless the examples and many other lines are all very repetitive: 900 rows of 96 zeros take about a second, and wider ones far longer.
- A question shows at most nine choices. It says so if the rules make more rewrites than that, and if some of the rules can't handle the line.
- Outside a question, a line and its prediction each show at most three rows. Enter opens the whole prediction.
- The selected line's layout and its rule each show at most three rows too. The counts come before the layout, so they're never cut off.
- The words of a `~` line are named once each, as the line first spells them, after a count of them. They get all the rows that the screen can spare, which is a dozen out of 24, and any more are cut off.
- If the title bar's counts don't fit with their words, it shows just the marks and the numbers.
- While she retypes a line, Tab types a tab. The lines of a paste are joined by spaces.
- The file has to be UTF-8, and have at least one line.
- `q` and Ctrl-C ask before dropping unsaved changes or a line that's being typed, and a second Ctrl-C goes through. Saying no goes back to whatever she was doing.
- If a save fails and the file isn't found as it was, her work counts as unsaved until a save succeeds, even if she undoes it all.
- If something else has changed the file, no copy is made until she agrees to overwrite it. Then whatever the file holds is copied, even if it's empty or has been changed back.
- A copy stays when the save after it fails, and the next try uses it, if it needs a copy of the same bytes. If that copy has been removed or changed meanwhile, another is made. After a save has succeeded, its copies are never looked at again.
- If she opened a symbolic link, the copies are beside the link and named after it. A save goes to wherever the link leads by then.
- The exit code is 0 after quitting, 1 if the file or the terminal can't be used, 2 for wrong arguments and 130 after Ctrl-C.
