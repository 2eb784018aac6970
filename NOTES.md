# Notes

## Open questions
None.

## Rules that must always hold
A line's examples are those of its layout, if that has two or more. Otherwise they're all of the file's.

1. Every rule that's offered for a line reproduces all of that line's examples exactly. If a rule fits them, I'm offered it, and no equally simple one is overlooked. If the search can't finish, I'm told so and offered nothing.
2. A line that its rule can't handle stays unchanged, and is marked.
3. If the simplest rules that fit a line's examples disagree about it, it isn't rewritten until I've answered.
4. Once a layout has two examples, retyping, answering, keeping or resetting lines of other layouts never changes its marks or predictions.
5. A prediction only gets into my file once I've accepted it. Neither accepting nor updating changes a line that I typed, chose or kept.
6. `a` never rewrites a line that's marked `~`, or that would be if it were open, and so never one whose layout has no example. `A` rewrites such a line only once I've said yes.
7. One `u` takes back all that one `a` or `A` did.
8. Saving never damages my file: lines that I didn't change stay the same to the byte, and a save that fails leaves a whole file.
9. The editor never replaces my file until a whole copy of what I opened is safely beside it, and so is a whole copy of any other change that I've said yes to overwriting.
10. Making a copy never replaces or changes anything that was already there.

## Other rules

### What a rule can do
- A part is a word, a phrase, a number, a group of digits, whatever stands between spaces or between separators (`, ; : | / - =` or tabs), or the whole line. Parts are counted from either end.
- A rule can take a run of parts of any length, which begins and ends within ten parts of an end of the line.
- A rule can't handle a line if a part that it takes is missing or empty, if it pads something that isn't a number, or if it takes the initial of something that doesn't begin with a letter. A run of fields can pass over an empty one, but can't begin or end on one. Whatever a rule doesn't take is left out of the prediction.
- Padding never cuts a number that's too long, and pads only the whole part of 45.5.
- Capitalizing leaves a letter small after a digit, or after an apostrophe inside a word: 5th, John's, but also O'brien.
- The simplest rule is the one that costs least: 2 to take a part of the line, 3 to take a run of parts or a phrase, 1 more to change what was taken, and 3 for each letter or digit of fixed text. Fixed spaces and punctuation are free. The rule that's shown in words is one of the simplest.
- The search gives up after trying 3,000,000 pieces, which takes under a second. Listing the pieces beforehand isn't counted, and takes longer the longer the examples are.
- Predicting has no limit. Its time goes by the size of the file, however wide the rows are, unless the examples and many other lines are all very repetitive: 900 rows of 96 zeros take about a second, and wider ones far longer.

### Layouts and marks
- Rules and layouts always go by the lines as they were when the file was opened, even after a save.
- For its layout, a line is cut at any Unicode white space, and at the separators `, ; : | =` and tab. A piece that begins with 0 to 9 is a `number`, any other is `text`, and neighbouring texts count as one. A line with no pieces or separators is `blank`.
- A rewrite leaves out each distinct word of its line that isn't one of its own words. Here a word is a run of letters or a run of digits, compared without case or leading zeros. So a word that's cut to its initial, or joined to another, counts as left out.
- A prediction may drop a remark, and so is marked `~`, if it leaves out more words than the example of its line that leaves out fewest, and one of them is a word that none of those examples leaves out.
- A line that only some of the rules can handle is marked `?`. An answer to its question is an example too.
- If the search gives up, lines are marked as if no rule fitted.

### Commands
- After retyping a line she moves on, unless what she typed or chose leaves its layout with two or more examples and no rule. Then she stays on that line and is asked nothing.
- `a` and `A` say how many lines they accepted and updated, how many they left marked `~` and `+`, and last how many accepted lines they left to check. She isn't asked about those.
- `A`'s question says how many lines it's about, open or accepted. `y` goes ahead, and `n` or Esc changes nothing.
- An updated line stays `✓`. On a line that's to check, Enter, `k` and a save go by the text that she accepted, and Space does nothing. The title bar counts it as done.
- `K` works whatever the selected line's own mark, in a question, and before there are two examples. If no line of the layout is open, it says that it kept 0, and there's nothing to undo.
- While she retypes a line, Tab types a tab. The lines of a paste are joined by spaces.
- `q` and Ctrl-C ask before dropping unsaved changes or a line that's being typed, and a second Ctrl-C goes through. Saying no goes back to whatever she was doing.

### The screen
- A question shows at most nine choices, each in full. It says so if the rules make more rewrites than that, if some of them can't handle the line, and if its layout has no example.
- Outside a question, the selected line, its prediction, its layout and its rule each show at most three rows. Enter opens the whole prediction. The layout's counts come first, so they're never cut off.
- Selecting a line that's marked `~` for a remark, or would be, counts the left-out words that no example leaves out, and names each once, as the line first spells it. They get all the rows that the screen can spare, which is a dozen out of 24, and any more are cut off.
- If the title bar's counts don't fit with their words, it shows just the marks and the numbers.

### Files
- The file has to be UTF-8, and have at least one line. A lone CR doesn't end a line, so a file from an old Mac opens as one line.
- A save replaces the file that has the name which she opened. Another hard link to it keeps the old notes.
- If she opened a symbolic link, the copies are beside the link and named after it. A save goes to wherever the link leads by then.
- A copy of `notes.txt` gets the first free name of `notes.txt.orig`, `notes.txt.orig.2` and so on. The original is copied first, and she's told which copy holds what. If a whole copy can't be made, she's told why and nothing is saved.
- If something else has changed the file, no copy is made until she agrees to overwrite it. Each time that she does, whatever the file then holds is copied, even if it's empty or has been changed back. If it's gone, there's no change to copy. If it changes again while it's being copied, she's asked again.
- A copy stays when the save after it fails, and the next try uses it, if it needs a copy of the same bytes. If that copy has been removed or changed meanwhile, another is made. After a save has succeeded, its copies are never looked at again, and only overwriting makes another.
- If a save fails and the file isn't found as it was, her work counts as unsaved until a save succeeds, even if she undoes it all.
- The exit code is 0 after quitting, 1 if the file or the terminal can't be used, 2 for wrong arguments and 130 after Ctrl-C.
