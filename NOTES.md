# Notes

## Open questions
- **What is "simplest"?** The spec doesn't say. Here it's the lowest cost: 2 to take a part of the line, 3 to take a run of parts, 1 more to change what was taken, and 3 for each letter or digit of fixed text. Fixed spaces and punctuation are free.
- **Do rules disagree if one rewrites a line and another can't handle it?** Here they do, so she's asked.
- **What if no rule fits all her examples?** None is offered. She can undo, or keep the odd line as a one-off that isn't an example.
- **Where does it save?** Over the file that was opened.

## Rules that must always hold
1. A rule that I'm offered reproduces every one of my examples exactly.
2. A line that the rule can't handle stays unchanged, and is marked.
3. If the simplest rules that fit disagree about a line, it isn't rewritten until I've answered.
4. If a rule fits my examples, I'm offered it, and no equally simple one is overlooked.
5. A prediction only gets into my file once I've accepted it, and never replaces what I typed.
6. Saving never damages my file: lines that I didn't change stay the same to the byte, and a save that fails leaves a whole file.
