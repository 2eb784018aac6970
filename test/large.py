#!/usr/bin/env python3
"""Types into the built program with far more notes, and far longer ones, than a clerk would have."""
import fcntl, os, pty, signal, struct, subprocess, termios, time

ENTER, CLEAR, END = "\r", "\x15", "\x1b[F"


def retype(line):
    return ENTER + CLEAR + line + ENTER


def teach(*lines):
    """Returns the keys that retype these lines in turn, by pasting each one."""
    return "".join(retype(f"\x1b[200~{line}\x1b[201~") for line in lines)


def check(name, originals, wanted, keys):
    """Types keys that should save `wanted` and quit, and returns the processor time that it took."""
    with open("notes.txt", "w") as notes:
        notes.write("\n".join(originals))

    signal.alarm(100)
    started, time_used = time.monotonic(), os.times().children_user
    keyboard, terminal = pty.openpty()
    fcntl.ioctl(terminal, termios.TIOCSWINSZ, struct.pack("HHHH", 24, 80, 0, 0))
    program = subprocess.Popen(
        [os.path.abspath(os.environ["PROGRAM"]), os.path.abspath("notes.txt")],
        cwd="/",  # The program's limits have to allow a copy outside its working folder.
        stdin=terminal, stdout=terminal, env={**os.environ, "TERM": "xterm"},
    )
    os.close(terminal)

    drawn = b""
    while b"undo" not in drawn:
        drawn += os.read(keyboard, 65536)

    # Another process types, so that neither side can wait for ever on a full terminal.
    typist = subprocess.Popen(["printf", "%s", keys], stdout=keyboard)
    try:
        while os.read(keyboard, 65536):
            pass
    except OSError:  # This is how Linux reports that the program has closed its terminal.
        pass

    assert program.wait() == 0 and typist.wait() == 0, name
    os.close(keyboard)
    with open("notes.txt") as notes:
        assert notes.read().split("\n") == wanted, name
    with open("notes.txt.orig") as copy:
        assert copy.read().split("\n") == originals, name
    assert os.stat("notes.txt.orig").st_mode & 0o777 == 0o600, name
    os.remove("notes.txt.orig")
    print(f"{name}: {time.monotonic() - started:.1f} s", flush=True)
    return os.times().children_user - time_used


def check_two_examples(name, originals, wanted):
    check(name, originals, wanted, teach(*wanted[:2]) + "asq")


def day_of(meter, idle=0):
    """Returns a day's quarter-hourly readings, of which the first `idle` are 0."""
    return [0] * idle + [(meter + at * 7) % 997 + 1 for at in range(idle, 96)]


def check_readings(name, first_two, separator=",", count=9000):
    """Rewrites a table of quarter-hourly readings, and returns the processor time that it took."""
    days = first_two + [day_of(meter) for meter in range(count)]
    originals = [separator.join(map(str, day)) for day in days]
    wanted = [day.replace(separator, ";") for day in originals]
    keys = teach(*wanted[:2])
    if any(0 in day for day in first_two):  # Rules tie, so the third line is a question.
        keys += ENTER + teach(wanted[2])
    return check(name, originals, wanted, keys + "asq")


def time_to_predict(name, width, reading, rewrite):
    """Returns the processor time for 432,000 readings in rows of this width, less the search's."""
    rows = [[reading(row * width + at) for at in range(width)] for row in range(432_000 // width)]
    pairs = [rewrite(row, is_example=at < 2) for at, row in enumerate(rows)]
    originals, wanted = map(list, zip(*pairs))
    keys = teach(*wanted[:2]) + "aansq"
    search, total = (
        check(f"{name}, {count} rows of {width}", originals[:count], wanted[:count], keys)
        for count in (2, len(rows))
    )
    return total - search


def number(n):
    return str(100_000 + n)


def word(n):
    return number(n)[::-1].translate(str.maketrans("0123456789", "abcdefghij"))


def separate(row, is_example):
    return ",".join(row), ";".join(row)


def reverse(row, is_example):
    return " ".join(row), " ".join(reversed(row)).upper()


def pad_in_vain(row, is_example):
    """Only the examples can be padded, since the other rows have no numbers."""
    if is_example:
        return ";".join(row), ";".join(f"0{reading}" for reading in row)
    return (";".join(word(int(reading)) for reading in row),) * 2


STREETS = ["oak street", "elm road", "mill lane"]
METERS = [(7 + n * 13 % 200, STREETS[n % 3], 88 + n * 7919 % 90_000) for n in range(50_000)]
NOTES = [f"{house} {street} {reading}" for house, street, reading in METERS]
TIDY = [f"{street.title()} {house}: {reading:06}" for house, street, reading in METERS]


def test_many_notes():
    check_two_examples("900 notes", NOTES[:900], TIDY[:900])
    check("900 notes, 50 of them examples", NOTES[:900], TIDY[:900], teach(*TIDY[:50]) + "asq")
    check_two_examples("50,000 notes", NOTES, TIDY)


def test_many_remarks():
    leaks = [f"{note} LEAK" for note in NOTES[25_000:]]
    originals = [f"{NOTES[0]} est"] + NOTES[1:25_000] + leaks
    check_two_examples("25,000 remarks", originals, TIDY[:25_000] + leaks)


def test_many_layouts():
    """Each of a dozen layouts is taught by two lines in turn, and K keeps a thirteenth."""
    forms = [
        "{h} {s} {r}", "{s} {h} {r}", "{r}, {h} {s}", "{h};{s};{r}", "{s};{h};{r}", "{r}|{h}|{s}",
        "{h} {s}: {r}", "{h} {s} = {r}", "{h}\t{s}\t{r}", "{s}, {h}, {r}", "{r}: {s} {h}",
        "{h} {r} {s}",
    ]
    mixed = [forms[n // 2 % 12].format(h=h, s=s, r=r) for n, (h, s, r) in enumerate(METERS)]
    no_access = ["no access"] * 1000

    # Keeping a line first means that Enter retypes it, even if it was marked ?.
    keys = "".join("k" + teach(line) for line in TIDY[:24]) + END + "Kasq"
    check("50,000 notes in a dozen layouts", mixed + no_access, TIDY + no_access, keys)


def test_late_correction():
    """The third example corrects the capitals, after the other lines have been accepted."""
    capitals = [note.title() for note in NOTES[:2]] + NOTES[2:]
    keys = retype(TIDY[0]) + retype(TIDY[1]) + "a" + retype(TIDY[2]) + "asq"
    check("50,000 notes corrected late", capitals, TIDY, keys)


def test_long_notes():
    notes = [", ".join(NOTES[start:start + 100]) for start in range(20)]
    check_two_examples("notes of 400 words", notes, [note.upper() + "." for note in notes])


def test_repetitive_notes():
    """Nearly every part of these matches at nearly every place, so rules tie in great numbers."""
    zeros = [" ".join(["0"] * count) for count in (30, 31, 30)]
    tripled = [f"{note} {note} {note}" for note in zeros]
    check_two_examples("notes that repeat themselves", zeros, tripled)


def test_tied_fields():
    """Where both examples have a zero, any of those fields could be the one that's meant. However
    many rules tie like that, marking the other lines mustn't take much longer than predicting them.
    """
    check_readings("two idle meters first", [day_of(0, idle=96)] * 2, count=6000)
    for separator in ", ":
        plain = check_readings("no ties", [day_of(1), day_of(2)], separator)
        for idle in (24, 72, 95):
            name = f"{idle} tied fields"
            tied = check_readings(name, [day_of(1, idle), day_of(2, idle)], separator)
            assert tied < 5 * plain, f"{name} took {tied / plain:.0f} times as long as none"


def test_wide_rows():
    """Whatever the rule, predicting goes by the size of the file, and not by its rows' width."""
    for reading, rewrite in [(number, separate), (word, reverse), (number, pad_in_vain)]:
        name = rewrite.__name__
        narrow, wide = (time_to_predict(name, width, reading, rewrite) for width in (24, 1440))
        assert wide < 4 * narrow, f"wide rows took {wide / narrow:.0f} times as long to {name}"


test_many_notes()
test_many_remarks()
test_many_layouts()
test_late_correction()
test_long_notes()
test_repetitive_notes()
test_tied_fields()
test_wide_rows()
