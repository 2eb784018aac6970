# Edit Two, Fix the Rest

A terminal editor that watches you retype two lines, works out the pattern, and offers the same rewrite for the rest.

    stet build
    printf '%s\n' '12 oak street 4531' '7 elm road 88' '140 MILL LANE 7' 'no access' '31 old mill road 20417' > tmp/notes.txt
    tmp/main tmp/notes.txt

Press Enter and Ctrl-U, type `Oak Street 12: 004531` and press Enter. Do the same with `Elm Road 7: 000088`.

    Layout (4 lines, 2 examples): number text number
    Rule: [phrase 1, capitalized] [number 1]: [last number, 6 digits]
    1 12 oak street 4531        * Oak Street 12: 004531
    2 7 elm road 88             * Elm Road 7: 000088
    3 140 MILL LANE 7           → Mill Lane 140: 000007
    4 no access                 ! the rule can't handle this
    5 31 old mill road 20417    ? the rules disagree

Then `a` accepts line 3 and asks about line 5, `1` answers, `s` copies the file and saves over it, and `q` quits.

| Key | What it does |
|-|-|
| Up, Down, Page Up, Page Down, Home, End | Move, or scroll a long question. |
| Enter | Retype the line, or correct its prediction. It becomes an example (`*`). On a `?` line, it asks which rewrite you want. |
| Space | Accept this line's prediction (`✓`). |
| `a` | Accept every prediction marked `→`, update the accepted lines that are out of date, and then ask about the `?` lines. One answer usually settles many, and `a` again accepts those. |
| `A` | Do the same, and also accept the predictions marked `~`, and update the accepted lines that would be. If there are any such lines, it says how many and asks first: `y` goes ahead, and `n` or Esc changes nothing. |
| `n` | Go to the next line marked `?`, `!`, `~` or `+`, or accepted line that's to check. |
| `k` | Keep the line as it is (`=`), and don't learn from it. Use it for a heading, or a one-off that you've retyped. |
| `K` | Keep every open line of this line's layout as it is. Use it for `no access`, or the finished lines of a half-done file. It works in a question too. |
| `r`, `u` | Reset the line to its original, or undo the last change. |
| `s`, `q` | Save, or quit. |

A rule joins fixed text and parts of the line. A part is a word, a phrase, a number, whatever stands between spaces or between separators (`, ; : | / - =` or tabs), or the whole line. Parts are counted from either end, and a rule can take a run of them. It can put a part in upper or lower case, capitalize it, take its initial, or add or drop leading zeros.

## Layouts
Each layout of note gets its own rule. To find a line's layout, the line as it was opened is cut at white space and at the separators `, ; : | =` and tab. A piece that begins with a digit from 0 to 9 is a `number`, any other is `text`, and neighbouring texts count as one. So `905, 3 ash lane` is `number , number text`, and an empty line is `blank`. The top of the screen shows the selected line's layout, how many lines and examples have it, and its rule.

A line's examples are those of its layout, once that has two. Until then they're all of the file's. Its prediction, its mark and its question all go by them.

| Mark | When |
|-|-|
| `~` | There's a prediction, but the line's layout has no example yet. |
| `+` | The layout has fewer than two examples, and there's no rule for the file's. Retype a line of this layout. `a` and `A` leave these, and say how many. |
| `!` | The rule can't handle the line, or there's no rule for its layout's two or more examples. If what you typed caused that, you stay on that line, to mend it, undo it or keep it as a one-off. |

## Words that are left out
A prediction is also marked `~`, in place of `→`, if it may be dropping a remark. Select the line to see which of its left-out words no example leaves out. In this section, the examples are that line's, as Layouts defines them. `a` leaves such a line open, and says how many it left. Space accepts it, and so does `A` once you've said yes.

A rewrite leaves out each distinct word of its line that isn't one of its own words. Here a word is a run of letters or a run of digits, compared without case or leading zeros. A prediction is marked `~` if it leaves out more words than the example that leaves out fewest, and at least one of them is a word that no example leaves out. So if you make one such prediction an example, other lines can lose the same words with no mark.

## Late corrections
If you see a mistake after accepting, correct one line and press `a` again. An accepted line is out of date if it would have a different prediction, were it open. Selecting it shows that prediction. `a` gives it to each such line that would be marked `→`. Only `A` also updates those that would be marked `~`, and selecting one says why, and names any words that it would lose. The lines stay `✓`, and you're told how many were updated. One `u` takes back both the updating and the accepting.

Until then, an accepted line keeps its text, and that's what a save writes. One that would have no prediction stays as it is. To stop a line from being updated, keep it with `k`.

An accepted line is *to check* if it's out of date, or would be marked `?`, `!` or `+` were it open. `a` and `A` end their message with how many of these they left, and ask no question about them. `n` stops at them, and selecting one says why. Retype it, or keep it with `k` if it's right.

## The way back
Before a run first replaces the file, it puts a copy beside it, with exactly the bytes that were opened, and tells you its name. The copy of `notes.txt` is `notes.txt.orig`, or else the first free one of `notes.txt.orig.2`, `notes.txt.orig.3` and so on. Only you can read it, whoever could read the file. If a whole copy can't be made, you're told why and nothing is saved.

If something else has changed the file, `s` asks before overwriting it. Each time that you say yes, the file's bytes as they are then are copied too, in the same way, after the original and under the next free name. You're told which copy holds what. If the file is gone, there's nothing more to copy. If it changes again while it's being copied, you're asked again.

## Limits
- The editor can't know what a number means, so `12 oak street 4531` and `4531 oak street 12` have one layout, and get one rule.
- A layout with two examples doesn't learn from the others, say about capitals.
- The editor can't know which words matter, so `→` doesn't mean that nothing is lost. There's no `~` for:
  - a line that loses no more words than the example that loses fewest. If each example drops a name, a line with only LEAK in that place loses it. And once two notes that end in `est` are examples, another of their layout can lose `leak`, whatever other layouts' examples keep.
  - words that some example leaves out, whatever they mean here. After an example that drops "no leak", a line can lose "leak".
  - a word that's also somewhere else in the prediction, such as a second 9 at house 9.
  - punctuation and symbols, such as `?`, `!!` or a minus sign.
- Fixed text can put a wrong word in. After two January dates are retyped as `2027-01-05` and `2027-01-06`, `30 dec 2026` gets `→ 2026-01-30`.
- A `~` can be harmless. A word that's cut to its initial, or joined to another, counts as left out.
- If you forget Enter, the letters that you type are commands. `A` asks before it rewrites a `~` line, but other stray letters still act: `a` and Space accept, `k` keeps, `r` resets, `s` saves, and `y` says yes to a question.
- A signal, such as closing the window, loses unsaved work.
- A lone CR doesn't end a line, so a file from an old Mac opens as one line.
- There are only the operations above. Names come out as O'brien and Mcdonald, and correcting one leaves its layout with no rule until it's kept as a one-off. A run of parts begins and ends within ten parts of an end of the line, so no rule takes "everything from the twelfth word on".

## What's proved
- **The offer.** Once the file has two examples, the rules that are offered for a line are all of the simplest ones that reproduce that line's examples exactly, and no others. If none is offered, then no rule fits, or the search gave up. The rule that's put into words is one of them.
- **Predictions.** A line is *open* until you retype, answer, keep or accept it. An open line's prediction and mark always go by its examples as they are now. It has a prediction only if all of its rules rewrite it as just that.
- **Marks.**
  - A line that its rules disagree about is marked `?`.
  - A line that none of its rules can handle is marked, and has no prediction. That its mark is `!`, and not `?`, is only tested.
  - Once the file has two examples, an open line with no rule is marked `!` if its layout has two or more examples, and otherwise `+`.
  - A prediction is marked `~` in just the cases given above, under "Layouts" and "Words that are left out". Finding the words that are left out is only tested.
- **Accepting.** Only Space, `a` and `A` accept a prediction, and the line gets exactly that text. Space accepts the selected line's, `a` all those marked `→`, and `A` all of them once you've said yes. Until you have, `A` changes no more than `a` would. `a` never changes a line that's marked `~`, or that would be if it were open. None of them changes a `?`, `!` or `+` line, or one that you typed, chose or kept.
- **Updating.** Only `a` and `A` update accepted lines. Each gets just the prediction that it would have if it were open, and stays accepted. It stays as it is if it would have none, or if it would be marked `~` and you haven't said yes to `A`. A line that you typed, chose or kept is never updated.
- **Finding lines.** If any line is marked `?`, `!`, `~` or `+`, or is accepted and to check, `n` selects such a line. That it's the next one is only tested.
- **Asking.** After `a` or `A`, an answer, or `K` in a question, you're asked about a `?` line if there is one. But if what you typed or chose leaves its layout with two or more examples and no rule, you stay on that line.
- **Retyping, answering, keeping or resetting** a line changes no other line's text, and forgets no other example. Nor does it change the marks or predictions of another layout that has two examples. `K` keeps just the open lines of the selected line's layout, each as it was opened. Nothing else changes a line, except accepting, updating and undo.
- **Undo** brings back the lines, the rules and the selection exactly as they were before the last command that changed a line. One undo takes back all that one `a` or `A` did.
- **Saving.** The program writes a file only when you press `s`, or `y` to the question about overwriting. For each line it writes the original, or what you typed, chose, kept or accepted, and never a prediction that you haven't accepted. Lines that you didn't change, all line endings and a byte-order mark stay the same to the byte. Your work counts as unsaved whenever it differs from what was last read or saved, and a save that fails never makes it count as saved.
- **The copy.** Before a run first replaces your file, the very bytes that were opened are safely on the disk. Either they've just been written to a new, private file, which replaces nothing, or they've been found whole in a file that's already there. That this file is the copy from an earlier try, and not your file itself, is only tested. So is that the copy is beside your file. Once a save has succeeded, only overwriting makes a copy.
- **Overwriting.** A save goes ahead only if the file is gone, or holds what was last read or saved, or holds the very bytes that have just been copied in that same way.

## Where the proofs stop
- They don't check what each operation makes of a line, what it costs, or which layout a line has. "Simplest" is by the code's costs, among rules whose runs begin and end within ten parts of an end of the line (see NOTES.md).
- They don't say when the search gives up, only that it then offers nothing.
- They don't cover what's drawn, what a question says, or that the text which a key hands to a command is what you typed or chose.
- They show that a save is made by Stet's call that checks what a file holds and then replaces it all at once. A change that another program makes in the instant between the two can still be lost. They don't look inside that call, or the one that writes a copy. On a disk with neither hard links nor a rename that refuses a taken name, such as some shared folders, the second call looks and then renames, so it could replace a file that another program made in that instant.
- They say nothing about a command that panics or never ends. One check at run time feeds them: each search checks that the steps of the rules it found lead forward, and would panic if they didn't.

## What's only tested
- What each operation makes of a line, and what it costs. Both are compared with a separate model, which knows only the letters a to z and é.
- Which layout a line has, which is compared with that model too, and the counts that the screen gives.
- Which words a rewrite leaves out, and which of them are named for a `~` line. These are compared with that model too.
- That the search finishes, and gives up only on very repetitive examples. On generated notes of up to four examples, its rules are also compared with that model's.
- That a question lists the rewrites that the rules make, up to nine of them, that it says when there are more, some rules can't handle the line or its layout has no example, that each choice can be read in full, and that a rule is described rightly.
- That the screen shows those predictions and marks, why an accepted line is to check, and how many lines were updated, are left to check or are asked about by `A`, and that each key does what's listed above. After generated commands, the screen and the file are compared with a plain model.
- That a full disk or a power cut leaves a whole file, that it notices when a failed save has changed the file, and that it asks before saving over someone else's change or quitting with unsaved work.
- That each copy gets the first free name, the original's first, and you're told which holds what, that a failure leaves no part of one, that trying again makes no second one, and that it outlasts a power cut.
- That 50,000 notes are predicted, accepted, updated and saved. That has been measured at about a second. In a dozen layouts, each example took at most 0.3 seconds to learn from. `a`, `A` and `n` predict the accepted lines again, which took under 0.2 seconds for 50,000, or up to 0.7 if they all needed updating. The tests only fail at 100 seconds.
- That wide rows are predicted as fast as narrow ones. With 900 rows of 1,440 readings, each step took under a second. The test only fails at 10.
