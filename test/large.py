#!/usr/bin/env python3
# Runs the built program on sources that are large in different ways, and checks all that it writes.
import os
import subprocess
import time
from pathlib import Path


def repeat(pattern, count):
    return "".join(pattern.replace("#", str(n)) for n in range(count))


def check(name, before, after):
    Path("source.js").write_text(before)
    started = time.monotonic()
    for options in [], ["--write"]:
        command = [os.environ["PROGRAM"], "--functions", "lists", *options, "source.js"]
        subprocess.run(command, check=True, capture_output=True, timeout=50)
    assert Path("source.js").read_text() == after, name
    print(f"{name}: {time.monotonic() - started:.1f} s")


def check_pattern(name, build):
    check(name, build('"Item # of " + n'), build('tr("Item # of {0}", n)'))


Path("lists").write_text("display: show\nlogging: log\n")
check_pattern(
    "100,000 lines of functions",
    lambda text: repeat(f"function f#(n) {{\n var m = {text};\n if (n) log('x');\n show(m);\n}}\n", 20_000),
)
check_pattern(
    "20,000 branches",
    lambda text: repeat(f"if (n == #) m = {text};\nelse ", 20_000) + "m = n;\nshow(m);\n",
)
check_pattern(
    "2,000 variables across as many branches",
    lambda text: repeat(f"var m# = {text};\n", 2000) + repeat("if (n) show(m#);\n", 2000),
)
check_pattern("20,000 messages on one line", lambda text: repeat(f"show({text});", 20_000))
check_pattern("the tallest expression", lambda text: f"show({text}{' || n' * 3990});")
check_pattern("the deepest nesting", lambda text: "{" * 990 + f"show({'(' * 490}{text}{')' * 490});" + "}" * 990)
check(
    "one message of 20,000 statements",
    'm = "All";\n' + repeat("m += v#;\n", 20_000) + "show(m);\n",
    'm = tr("All' + repeat("{#}", 20_000) + '"' + repeat(", v#", 20_000) + ");\nshow(m);\n",
)
