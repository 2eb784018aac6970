# Reviews

## 2027-01-08, at 647de07
**No bug found.**

### What I tried
All of it was in the built program, on a terminal.
- Late corrections, with a save in between, a second `a`, `A` and undo.
- Odd notes: `12a`, `12-14`, `1,204`, `45.5`, `-45`, a missing reading, duplicates, a finished line, blanks, tabs, other scripts, control characters, and a byte-order mark with CR LF.
- A file that's removed, renamed or changed while it's open, and two editors on one file. Also links, a read-only file, very long names, taken names for the copy, and a write that fails.
- A paste while browsing, Ctrl-C while typing, Ctrl-Z, and screens down to 5 by 2.
- 1,500 runs of random keys on random Unicode notes, each then undone and saved. None panicked, and each gave back the bytes that were opened.
- 50,000 notes. Teaching, accepting, correcting, updating and saving took 0.6 s in all.

### For the owner to decide
README.md or NOTES.md allows each of these, but they could hurt a user. I saw each one. The worst are first.

1. **Should an update be able to drop a remark with no warning?** Open `Oak Street;4531;ok`, `Elm Road;88;ok` and `Ash Lane;905;bad leak`. Retype the first two in capitals, and press `a`. Retype them again as `OAK STREET: 4531` and `ELM ROAD: 88`, and press `a`. Line 3 becomes `✓ ASH LANE: 905`. Were it open, it would be marked `~` for "bad, leak", and `a` would leave it.
2. **Should `a` say how many accepted lines a correction didn't reach?** In both of these cases, the title bar counts every line as done, and `n` finds nothing.
   - The line would now have no prediction. Open `Oak Street 104531`, `Elm Road 200088`, `Mill Lane 7`, `Ash Lane 905` and `Old Mill Road 61`. Add ` m3` to the first two, press `a`, and retype line 3 as `Mill Lane 000007 m3`. `a` says `Updated 1 line.`, and line 5 stays `✓ Old Mill Road 61 m3`, unpadded. The ticket asks for it to stay, but even selecting it shows nothing amiss.
   - Its layout has no example. Open `Oak Street 4531`, `Elm Road 88`, `MILL LANE 7` and `ASH LANE, 905`. Add ` m3` to the first two, press `A`, and retype line 3 as `Mill Lane 7 m3`. `a` says just `Accepted 0 predictions.`, and line 4 keeps its capitals. Only selecting it says to press `A`. The ticket would have `a` update it, and rule 11 in NOTES.md forbids that.
3. **Should more dropped remarks be marked `~`?** Each of these is marked `→`, so `a` accepts it.
   - After two examples that drop `est`, `3 ash lane 9 LEAK` becomes `Ash Lane 3: 000009`.
   - After examples that drop `no leak` and `ok`, `3;ash lane;9;leak ok` becomes the same.
   - After README's two examples and one that drops a full stop, the doubtful reading in `5 ash lane 45?` becomes `Ash Lane 5: 000045`.
4. **Should a line with its numbers swapped be flagged?** Among notes like `12 oak street 4531`, the note `4531 oak street 12` gets `→ Oak Street 4531: 000012`.
5. **Should overwriting keep the other change?** Add a note to the file while it's open, and press `s` and `y`. That note is then in neither the file nor the copy.
6. **Is it all right for every `a` to be slow on a very repetitive file?** Take 900 rows of 96 zeros, and change the commas to semicolons in two. Predicting takes about 18 s, as NOTES.md says. Once they're accepted, each later `a` takes 18 s again, with nothing to update.
7. **Should all of a long update be readable beforehand?** At 80 by 24, an out-of-date note of 275 characters that changes only at its end shows the same three rows for its old and new text. Enter opens the old text.
