# Edit Two, Fix the Rest

This is a terminal editor for a file whose lines all need the same rewrite, such as hundreds of meter notes with the street, number and reading in the wrong order. You retype two lines, and it works out the pattern and offers the same rewrite for the rest.

## Try it
Build the editor, and open some notes in it.

    stet build
    printf '%s\n' '12 oak street 4531' '7 elm road 88' '140 MILL LANE 7' 'no access' '31 old mill road 20417' > tmp/notes.txt
    tmp/main tmp/notes.txt

Press Enter to retype the first line, and Ctrl-U to clear it. Type `Oak Street 12: 004531` and press Enter. Do the same for the second line, with `Elm Road 7: 000088`. The editor now shows the rule that it has found, and what that makes of each line.

    Layout (4 lines, 2 examples): number text number
    Rule: [phrase 1, capitalized] [number 1]: [last number, 6 digits]
    1 12 oak street 4531                     * Oak Street 12: 004531
    2 7 elm road 88                          * Elm Road 7: 000088
    3 140 MILL LANE 7                        → Mill Lane 140: 000007
    4 no access                              ! the rule can't handle this
    5 31 old mill road 20417                 ? the rules disagree

Press `a`, which accepts line 3 and asks what line 5 should become. Press `1` to choose `Old Mill Road 31: 020417`, then `s` to save and `q` to quit. Every line but `no access` has been rewritten, and tmp/notes.txt.orig has the notes as they were.

## Marks and keys
A line is *open* until you make it an example (`*`), accept its prediction (`✓`) or keep it (`=`). Saving leaves open lines as they were. Once there are two examples, each open line has one of these marks.

| Mark | What it means |
|-|-|
| `→` | The simplest rules that fit your examples all predict this. |
| `~` | The prediction is *partial*, and needs a look. It may drop a remark, or the line's layout has no example yet. Select the line to see which. |
| `?` | The rules disagree about the line, so you'll be asked. |
| `!` | The rule can't handle the line, or there's no rule for its layout's two or more examples. |
| `+` | Its layout has fewer than two examples, and there's no rule for all of the file's. Retype a line of this layout. |

| Key | What it does |
|-|-|
| Up, Down, Page Up, Page Down, Home, End | Move, or scroll a long question. |
| Enter | Retype the line, or correct its prediction, to make it an example. On a `?` line, see its question. |
| Space | Accept this line's prediction. |
| `a` | Accept every prediction marked `→`, and then see the questions. One answer usually settles many, and `a` again accepts those. |
| `A` | Do the same with the `~` lines too. If there are any, it asks first. |
| `n` | Go to the next line that's marked `~`, `?`, `!` or `+`, or is to check. |
| `k` | Keep the line as it is, and don't learn from it. Use this for a heading, or a one-off that you've retyped. |
| `K` | Keep every open line of this line's layout, such as each `no access`. |
| `r`, `u` | Reset the line to its original, or undo the last change. |
| `s`, `q` | Save, or quit. |

## How it works
**Rules.** A rule joins fixed text and parts of the line, such as words, numbers and fields. It can put a part in upper or lower case, capitalize it, take its initial, or add or drop leading zeros. It can do nothing else, so capitalizing gives `Mcdonald`, and you'd have to retype that line and keep it as a one-off.

**Layouts.** A line's layout is the order of its numbers, text and separators, so `905, 3 ash lane` is `number , number text`. A line goes by the examples of its own layout alone, once that has two. Until then it goes by all of the file's.

**Late corrections.** If you see a mistake after accepting, correct one line and press `a` again. That updates the accepted lines, though only `A` updates those that would now be marked `~`. An accepted line is *to check* if it would now have another prediction, or be marked `?`, `!` or `+`. It keeps its text meanwhile, and selecting it says why. Update it, retype it, or keep it with `k` if it's right.

**Copies.** Before a run first replaces your file, it puts a copy beside it that only you can read, and tells you its name. If something else has changed the file, `s` asks before overwriting that change, and copies it too.

## What can still go wrong
**A remark can be lost.** The editor can't know which words matter, so `→` doesn't mean that nothing is dropped. There's no `~` in these cases:
- The line loses no more words than the example that loses fewest. If each example drops a name, a line with only `LEAK` in that place loses it. Once two notes that drop `est` are examples, another of their layout can lose `leak`.
- Some example leaves out the same words. After an example that drops `no leak`, a line can lose `leak`.
- The word is also somewhere else in the prediction, such as a second 9 at house 9.
- What's lost is punctuation or a symbol, such as `?`, `!!` or a minus sign.

**A wrong prediction can look right.** Fixed text can put a wrong word in: after two January dates are retyped as `2027-01-05` and `2027-01-06`, `30 dec 2026` gets `→ 2026-01-30`. And `12 oak street 4531` has the same layout as `4531 oak street 12`, so they get the same rule.

**If you forget Enter, your letters are commands.** They can accept, keep, reset and save lines, and a stray `y` says yes to a question, even the one that `A` asks.

**A change can be lost.** A signal, such as closing the window, loses your unsaved work. Another program's write is lost if it comes in the instant between a save's last check and its replacing the file. On a disk with neither hard links nor a rename that refuses a taken name, such as some shared folders, a copy could likewise replace a file that was made in that instant.

## What's proved
- The rules that are offered for a line are all of the simplest ones that reproduce its examples exactly, and no others. If the file has two examples and no rule is offered, then none fits, or the search gave up.
- An open line's prediction and mark always go by its examples as they are now. It has a prediction only if all of its rules make just that, and it's marked `?` if they disagree. A prediction is marked `~` just if its layout has no example, or the words that it's found to leave out may be a remark, as NOTES.md defines that.
- Only Space, `a` and `A` accept a prediction, and only `a` and `A` update one. The line gets exactly the predicted text. None of them changes a line for which the rules have no prediction, or one that you typed, chose or kept.
- `a` never rewrites a line that's marked `~`, or would be if it were open, and `A` does so only once you've said yes.
- After accepting all or answering, you're asked about a `?` line if there is one, unless your answer left its layout with no rule. `n` finds a line that needs you, if there is one.
- Retyping, answering, keeping or resetting a line changes no other line's text, and no mark or prediction of another layout that has two examples. `K` keeps just the open lines of one layout.
- Undo brings back the lines, the rules and the selection as they were before the last command that changed a line.
- Only `s`, or a yes to overwriting, writes a file. It never writes a prediction that you haven't accepted. Unchanged lines, line endings and a byte-order mark stay the same to the byte. Work that differs from what was last read or saved counts as unsaved, and a failed save never makes it count as saved.
- Your file isn't replaced until the bytes that you opened have been copied safely to the disk, along with any other change that the save finds there.

The proofs don't cover a command that panics or never ends, and they trust Stet's calls that replace a file and write a new one. One fact that they use, that the steps of a search's rules lead forward, is checked on every search.

## What's only tested
- The proofs take as given what each operation makes of a line, which rules count as simplest, which layout a line has, and which words a rewrite leaves out. Tests compare these with a separate model, which knows only the letters a to z and é.
- Tests check that the search finishes, and gives up only on very repetitive examples.
- All that's drawn is only tested, including the counts, the messages, a question's choices and a rule's wording. So is that each key does what's listed above with just what you typed or chose, that `n` goes to the *next* line that needs you, and that a line which no rule handles is marked `!` and not `?`.
- Tests check that a full disk or a power cut leaves a whole file, that the editor notices when a failed save has changed it, and that it asks before overwriting, or quitting with unsaved work.
- Tests check that each copy is beside your file under the first free name, and outlasts a power cut. They also check that a second try uses the first try's copy, and never takes your file itself for it.
- Speed is only tested. With 50,000 notes, or 900 rows of 1,440 readings, each step has been measured at under a second, though the tests allow much longer.

To check all of this, run `stet prove --thorough` and `stet test --thorough --scripts`. NOTES.md has the finer rules, and AGENTS.md is a guide to the code.
