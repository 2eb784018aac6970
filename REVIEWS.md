# Reviews

## 2027-01-08, at 647de07
**No bug found.**

### What I tried
All of it was in the built program, on a terminal.
- Late corrections, with a save in between, a second `a`, `A` and undo.
- Odd notes: `12a`, `12-14`, `1,204`, `45.5`, `-45`, a missing reading, duplicates, a finished line, blanks, tabs, other scripts, control characters, and a byte-order mark with CR LF.
- A file that's removed, renamed or changed while it's open, and two editors on one file. Also links, a read-only file, very long names, taken names for the copy, and a write that fails.
- A paste while browsing, Ctrl-C while typing, Ctrl-Z, and screens down to 5 by 2.
- 1,500 runs of random keys on random Unicode notes, each then undone and saved. None panicked, and each gave back the bytes that were opened.
- 50,000 notes. Teaching, accepting, correcting, updating and saving took 0.6 s in all.

### For the owner to decide
README.md or NOTES.md allows each of these, but they could hurt a user. I saw each one. The worst are first.

1. **Should an update be able to drop a remark with no warning?** Open `Oak Street;4531;ok`, `Elm Road;88;ok` and `Ash Lane;905;bad leak`. Retype the first two in capitals, and press `a`. Retype them again as `OAK STREET: 4531` and `ELM ROAD: 88`, and press `a`. Line 3 becomes `✓ ASH LANE: 905`. Were it open, it would be marked `~` for "bad, leak", and `a` would leave it.
2. **Should `a` say how many accepted lines a correction didn't reach?** In both of these cases, the title bar counts every line as done, and `n` finds nothing.
   - The line would now have no prediction. Open `Oak Street 104531`, `Elm Road 200088`, `Mill Lane 7`, `Ash Lane 905` and `Old Mill Road 61`. Add ` m3` to the first two, press `a`, and retype line 3 as `Mill Lane 000007 m3`. `a` says `Updated 1 line.`, and line 5 stays `✓ Old Mill Road 61 m3`, unpadded. The ticket asks for it to stay, but even selecting it shows nothing amiss.
   - Its layout has no example. Open `Oak Street 4531`, `Elm Road 88`, `MILL LANE 7` and `ASH LANE, 905`. Add ` m3` to the first two, press `A`, and retype line 3 as `Mill Lane 7 m3`. `a` says just `Accepted 0 predictions.`, and line 4 keeps its capitals. Only selecting it says to press `A`. The ticket would have `a` update it, and rule 11 in NOTES.md forbids that.
3. **Should more dropped remarks be marked `~`?** Each of these is marked `→`, so `a` accepts it.
   - After two examples that drop `est`, `3 ash lane 9 LEAK` becomes `Ash Lane 3: 000009`.
   - After examples that drop `no leak` and `ok`, `3;ash lane;9;leak ok` becomes the same.
   - After README's two examples and one that drops a full stop, the doubtful reading in `5 ash lane 45?` becomes `Ash Lane 5: 000045`.
4. **Should a line with its numbers swapped be flagged?** Among notes like `12 oak street 4531`, the note `4531 oak street 12` gets `→ Oak Street 4531: 000012`.
5. **Should overwriting keep the other change?** Add a note to the file while it's open, and press `s` and `y`. That note is then in neither the file nor the copy.
6. **Is it all right for every `a` to be slow on a very repetitive file?** Take 900 rows of 96 zeros, and change the commas to semicolons in two. Predicting takes about 18 s, as NOTES.md says. Once they're accepted, each later `a` takes 18 s again, with nothing to update.
7. **Should all of a long update be readable beforehand?** At 80 by 24, an out-of-date note of 275 characters that changes only at its end shows the same three rows for its old and new text. Enter opens the old text.

## 2027-01-08, at eda5a6f
**One bug found.** This review looked where the one above didn't.

### The bug: wide rows freeze the editor, even if nothing in them repeats
**Input.** A 9 MB file of 900 meters, each with a reading for every minute of a day. No reading occurs twice.

    python3 -c "for r in range(900): print(*range(100000 + r*1440, 100000 + (r+1)*1440), sep=',')" > notes.txt

Retype lines 1 and 2, by pasting each with semicolons in place of its commas.

**The right answer.** The 898 predictions within a few seconds. NOTES.md says that predicting is "slow only if the examples and many other lines are all very repetitive". A file of about the same size, with 50,000 rows of 24 readings, takes 2.5 s.

**What it did.** The screen froze for 69 s after the second example. Once the predictions were accepted, another `a` froze it for 73 s, with nothing to update. The predictions were right. Narrower rows, made in the same way, are slow too, and Ctrl-C does nothing until the wait is over.

| Rows | Readings in each | Wait after the second example |
|-|-|-|
| 900 | 96 | 0.4 s |
| 900 | 365 | 5 s |
| 900 | 744 | 21 s |
| 900 | 1,440 | 69 s |
| 50,000 | 96 | 24 s |

### What I tried
All of it was in the built program, on a terminal.
- Other rewrites: dates, abbreviations, quoted CSV, aligned columns, fixed-width records, 1,000 empty fields and wide rows.
- Turkish, Greek and Georgian capitals, ligatures, fractions, full-width digits and no-break spaces. Also CR CR LF, a form feed, a byte-order mark in the middle of a file, and a line of 1 MB.
- While typing: arrows, page keys, a click, the keypad's Enter, Ctrl-D, Esc twice, a final backslash and a paste of 100,000 lines.
- In a question: other commands' keys, answering twice, leaving and coming back, and which choices are shown.
- Saving: the file's owner, group, mode and attributes are kept. Also a folder that's moved and put back, a link that's pointed elsewhere, a file that stops being UTF-8, pipes, and redirected input and output.

### For the owner to decide
I saw each of these, and don't count them as bugs, but they could hurt a user. The worst are first.

1. **Should forgetting Enter be able to accept and save everything?** Open `12 oak street 4531 est`, `7 elm road 88`, `3 ash lane 905` and `9 ash lane 17 LEAK call back`, and retype the first two as in README.md. Now begin typing `Ash Lane` without pressing Enter. `A` accepts the `~` line, `s` saves it without its remark, and `h` clears the message. `q` then asks nothing. Undo or the copy can bring the remark back, if she notices.
2. **Should a line be flagged if it lacks a word that every example replaces?** Both of these are marked `→`. README.md warns that a word can be lost, but not that a wrong one can take its place.
   - Retype `oak street 5 jan 2027` as `oak street 2027-01-05`, and `elm road 6 jan 2027` likewise. `ash lane 30 dec 2026` becomes `ash lane 2026-01-30`, a wrong date that looks right.
   - Retype `12 oak st 4531` as `Oak Street 12: 004531`, and `7 elm st 88` likewise. `3 ash rd 5` becomes `Ash Rdreet 3: 000005`.
3. **Should a save follow a link that now leads to another file?** Open `today`, a link to `notes.txt`, and point it at `feb.txt` before saving. She's asked only about "those changes". `y` replaces all of `feb.txt`, of which there's no copy, and `notes.txt` isn't saved.
4. **Should a pipe be refused when it's opened?** `tmp/main <(cat notes.txt)` lets her do all of the work, and only then says that it can't be saved. With a named pipe, `s` hangs and Ctrl-C doesn't end it. I gave up after 30 s.
5. **Should a question's nine choices be picked differently?** After README's two examples, all nine for `12a old mill road 45` are wrong, starting with `A Old Mill Road 12: 000045`. It does say that there are more, and typing `Old Mill Road 12a: 000045` works.
6. **Should invisible characters be shown?** Joining two files can leave a byte-order mark before `3 ash lane 9`. After README's two examples, its question has two choices that both read `Ash Lane 3: 000009`. The second saves the mark in front of the house number.
