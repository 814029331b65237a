#!/usr/bin/env python3
# Runs the built program on sources that are large in different ways, and checks all that it writes.
import os
import subprocess
import time
from pathlib import Path


def repeat(pattern, count):
    return "".join(pattern.replace("#", str(n)) for n in range(count))


def check(name, before, after, exit_code=0):
    Path("source.js").write_text(before)
    started = time.monotonic()
    for options in [], ["--write"]:
        command = [os.environ["PROGRAM"], "--functions", "lists", *options, "source.js"]
        result = subprocess.run(command, capture_output=True, timeout=50)
        assert result.returncode == exit_code, (name, result.returncode, result.stderr[-500:])
    assert Path("source.js").read_text() == after, name
    print(f"{name}: {time.monotonic() - started:.1f} s")


def check_pattern(name, build):
    check(name, build('"Item # of " + n'), build('tr("Item # of {0}", n)'))


Path("lists").write_text("display: show\nlogging: log\n")
check_pattern(
    "100,000 lines of functions",
    lambda text: repeat(f"function f#(n) {{\n var m = {text};\n if (n) log('x');\n show(m);\n}}\n", 20_000),
)
check_pattern(
    "20,000 branches",
    lambda text: repeat(f"if (n == #) m = {text};\nelse ", 20_000) + "m = n;\nshow(m);\n",
)
check_pattern(
    "2,000 variables across as many branches",
    lambda text: repeat(f"var m# = {text};\n", 2000) + repeat("if (n) show(m#);\n", 2000),
)
check_pattern(
    "20,000 functions and their calls",
    lambda text: repeat(f"function f#() {{ show({text}); }}\n", 20_000) + repeat("f#();\n", 20_000),
)
check_pattern(
    "20,000 try statements",
    lambda text: repeat(f"try {{ m# = {text}; }} catch (e) {{ log(e); }}\nshow(m#);\n", 20_000),
)
check_pattern("20,000 messages on one line", lambda text: repeat(f"show({text});", 20_000))
check_pattern("the tallest expression", lambda text: f"show({text}{' || n' * 3990});")
check_pattern("the deepest nesting", lambda text: "{" * 990 + f"show({'(' * 490}{text}{')' * 490});" + "}" * 990)
check(
    "one message of 20,000 statements",
    'm = "All";\n' + repeat("m += v#;\n", 20_000) + "show(m);\n",
    'm = tr("All' + repeat("{#}", 20_000) + '"' + repeat(", v#", 20_000) + ");\nshow(m);\n",
)


# Each of these hands the argument on 20,000 times, to an x that's either drawn or compared.
def check_relay(name, before_end, after_end=""):
    source = before_end + "END" + after_end + "\nshow(TEXT);\n"
    drawn, compared = source.replace("END", "draw(x);"), source.replace("END", "x == z;")
    check(name, drawn.replace("TEXT", '"Stop"'), drawn.replace("TEXT", 'tr("Stop")'))
    held = compared.replace("TEXT", '"Stop"')
    check(f"{name}, compared", held, held, exit_code=1)


def chain(pattern):
    return "".join(pattern.replace("#", str(n)).replace("@", str(n + 1)) for n in range(20_000))


check_relay(
    "a chain of calls",
    "function show(x) { f0(x); }\n" + chain("function f#(x) { f@(x); }\n") + "function f20000(x) { ",
    " }",
)
check_relay(
    "a chain of fields",
    "function show(x) { o.f0 = x; }\n" + chain("o.f@ = o.f#;\n") + "x = o.f20000; ",
)
check_relay(
    "a function inside many lists",
    "a0 = function (x) { ",
    " };\n" + chain("a@ = [a#];\n") + "b0 = a20000;\n" + chain("b@ = b#[0];\n") + "show = b20000;",
)


# The messages in which @ is a could give one of the compared literals, and those with b couldn't.
def check_labels(name, message, wrapped, literal):
    compared = repeat(f'if (t == "{literal}") go();\nif (t == "~{literal}~") go();\n', 20_000)
    held = repeat(f"show({message});\n", 20_000).replace("@", "a") + compared.replace("@", "a")
    before, after = (repeat(f"show({text});\n", 40_000).replace("@", "b") for text in (message, wrapped))
    check(name, held + before, held + after, exit_code=1)


check_labels("labels that differ at one end", 'n + " files in @#"', 'tr("{0} files in @#", n)', "0 files in @#")
check_labels(
    "labels that differ in the middle",
    '"Copied " + n + " of @# to " + d + " today"',
    'tr("Copied {0} of @# to {1} today", n, d)',
    "Copied 1 of @# to disk today",
)
check_pattern(
    "20,000 globals and computed keys",
    lambda text: repeat(
        f"var g# = {text};\nfunction f#(n) {{ if (n == 1) show(g#); }}\nf#(1);\nwindow[k] = v#;\nlog(window[k]);\n",
        20_000,
    ),
)
check_pattern(
    "20,000 functions that use arguments",
    lambda text: repeat(f"function f#(m, n) {{\n m = {text};\n log(arguments);\n show(m);\n}}\n", 20_000),
)
evals = "function main() {\n" + repeat('var m# = "Held";\nfunction f#() {\n eval(s);\n show(m#, TEXT);\n}\n', 20_000) + "}"
check("20,000 evals", evals.replace("TEXT", '"Done"'), evals.replace("TEXT", 'tr("Done")'), exit_code=1)


def check_choices(name, build):
    before = '"Delete " + n + " of item #" + (n == 1 ? "" : "s")'
    after = 'n == 1 ? tr("Delete {0} of item #", n) : tr("Delete {0} of item #s", n)'
    check(name, build(before), build(after))


check_choices(
    "100,000 lines with 20,000 choices",
    lambda text: repeat(f"function f#(n) {{\n var m = {text};\n if (k == 's') log('x');\n show(m);\n}}\n", 20_000),
)
check(
    "100,000 lines with 20,000 if statements",
    repeat('function f#(n) {\n var m = n + " file#";\n if (n != 1) m += "s";\n show(m);\n}\n', 20_000),
    repeat('function f#(n) {\n var m = n != 1 ? tr("{0} file#s", n) : tr("{0} file#", n);\n show(m);\n}\n', 20_000),
)
check_choices(
    "20,000 choices beside translations, and one that isn't split",
    lambda text: repeat(f'm# = {text};\nshow(m# + tr("Old"));\n', 20_000)
    + ('show((c ? tr("A") : tr("B")) + (x || tr("C")));' if "tr(" in text else 'show((c ? "A" : "B") + (x || "C"));'),
)
check(
    "one message of 20,000 alike conditions",
    'm = "A";\n' + repeat('if (c) m += "b" + v#;\n', 20_000) + "show(m);\n",
    'm = c ? tr("A' + repeat("b{#}", 20_000) + '"' + repeat(", v#", 20_000) + ') : tr("A");\nshow(m);\n',
)
conditions = "m = TEXT;\n" + repeat("if (c#) m += TEXT;\n", 20_000) + "show(m);\n"
check("one message of 20,000 different conditions", conditions.replace("TEXT", '"A"'), conditions.replace("TEXT", 'tr("A")'))
choices = repeat("c# ? TEXT : ", 900) + '""'
check(
    "the longest chain of choices",
    f'show("A" + ({choices}));'.replace("TEXT", '"b"'),
    f'show(tr("A{{0}}", {choices}));'.replace("TEXT", 'tr("b")'),
)
check(
    "the deepest nesting of split messages",
    "show(" + '"A" + (c ? "b" + (x || ' * 190 + "n" + ') : "")' * 190 + ");",
    "show(" + 'c ? tr("Ab{0}", x || (' * 189 + 'c ? tr("Ab{0}", x || n) : tr("A")' + ')) : tr("A")' * 189 + ");",
)


def check_phrases(name, build):
    check(name, build('P# + "open " + n'), build('tr("Step # could not open {0}", n)'))


phrases = repeat('var P# = "Step # could not ";\n', 20_000)
check_phrases(
    "100,000 lines with 20,000 phrases",
    lambda text: phrases + repeat(f"function f#(n) {{\n if (k == 's') log(P# + n);\n show({text});\n}}\n", 20_000),
)
check_phrases(
    "20,000 phrases, each before a call that uses it",
    lambda text: repeat(f'var P# = "Step # could not ";\nf#();\nfunction f#(n) {{\n show({text});\n}}\n', 20_000),
)
check(
    "one phrase in 30,000 functions",
    'var P = "No ";\n' + repeat('function f#(n) {\n show(P + "item # in " + n);\n}\n', 30_000),
    'var P = "No ";\n' + repeat('function f#(n) {\n show(tr("No item # in {0}", n));\n}\n', 30_000),
)
early = "f0();\nvar P = TEXT;\n" + chain("function f#() { f@(); }\n") + "function f20000() { show(P + n); }\n"
check("a chain of calls before a phrase is set", early.replace("TEXT", '"No "'), early.replace("TEXT", 'tr("No ")'))
check_pattern(
    "20,000 timers",
    lambda text: repeat(f'var g# = 1;\nfunction f#(n) {{\n setTimeout("f#(g# + " + n + ")", 9);\n show({text});\n}}\n', 20_000),
)
check(
    "20,000 joined messages that declare more names",
    repeat('function f#(n) {\n var m = "Item #", i;\n m += n;\n show(m);\n}\n', 20_000),
    repeat('function f#(n) {\n var m = tr("Item #{0}", n), i;\n show(m);\n}\n', 20_000),
)
starting = repeat('function f#() { show("Early"); }\nf#();\nfunction g#() { show(TEXT); }\n', 20_000) + "var tr = function () {};\n"
check("20,000 calls before tr is defined", starting.replace("TEXT", '"Late"'), starting.replace("TEXT", 'tr("Late")'), exit_code=1)

# These are more than --write keeps open at once.
many = [Path(f"{n}.js") for n in range(4200)]
for source in many:
    source.write_text('show("Hi");')
subprocess.run([os.environ["PROGRAM"], "--functions", "lists", "--write", *many], check=True, timeout=300)
assert all(source.read_text() == 'show(tr("Hi"));' for source in many)
