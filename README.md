# Edit Two, Fix the Rest

A terminal editor that watches you retype two lines, works out the pattern, and offers the same rewrite for the rest.

    stet build
    printf '%s\n' '12 oak street 4531' '7 elm road 88' '140 MILL LANE 7' 'no access' '31 old mill road 20417' > tmp/notes.txt
    tmp/main tmp/notes.txt

Press Enter and Ctrl-U, type `Oak Street 12: 004531` and press Enter. Do the same with `Elm Road 7: 000088`.

    Rule: [phrase 1, capitalized] [number 1]: [last number, 6 digits]
    1 12 oak street 4531        * Oak Street 12: 004531
    2 7 elm road 88             * Elm Road 7: 000088
    3 140 MILL LANE 7           → Mill Lane 140: 000007
    4 no access                 ! the rule can't handle this
    5 31 old mill road 20417    ? the rules disagree

Then `a` accepts line 3 and asks about line 5, `1` answers, `s` saves over the file and `q` quits.

| Key | What it does |
|-|-|
| Up, Down, Page Up, Page Down, Home, End | Move. |
| Enter | Retype the line, or correct its prediction. It becomes an example (`*`). On a `?` line, it asks which rewrite you want. |
| Space | Accept this line's prediction (`✓`). |
| `a` | Accept every prediction, and then ask about the `?` lines. One answer usually settles many, and `a` again accepts those. |
| `n` | Go to the next line marked `?` or `!`. |
| `k` | Keep the line as it is (`=`), and don't learn from it. Use it for a heading, or a one-off that you've retyped. |
| `r`, `u` | Reset the line to its original, or undo the last change. |
| `s`, `q` | Save, or quit. |

A rule joins fixed text and parts of the line. A part is a word, a phrase, a number, whatever stands between spaces or between separators (`, ; : | / - =` or tabs), or the whole line. Parts are counted from either end, and a rule can take a run of them. It can put a part in upper or lower case, capitalize it, take its initial, or add or drop leading zeros.

## What's proved
- Every rule that's offered reproduces every example exactly. This holds because the search's answer is checked on every call.
- A line gets a prediction only if all the rules that were found rewrite it the same way. If one differs or can't handle it, the line is marked, and `!` means that none can handle it. Predictions and marks are never out of date.
- Accepting changes only lines that have a prediction, each to just that text. So it never changes a marked line, or one that you typed or kept.
- Retyping, keeping or resetting a line changes no other line's text, and forgets no other example.

## What's only tested
- That the search finds all of the simplest rules and no others, and that `?` appears only where they do disagree. Both are compared with trying every rule in turn, on small generated notes.
- What each operation makes of a line.
- That the screen shows those predictions and marks, and that each key does what's listed above.
- Saving: unchanged lines stay the same to the byte, a full disk or a power cut leaves a whole file, and it asks before saving over someone else's change.
- Speed: 50,000 notes are predicted, accepted and saved in under a second.
