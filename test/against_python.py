#!/usr/bin/env python3
# Runs routines on Python's decimal arithmetic, which shares nothing with the analyzer. The printed
# bounds have to hold for every run, and mustn't be far above the worst error that's seen.
import os
import random
import re
import subprocess
from decimal import ROUND_DOWN, ROUND_HALF_EVEN, ROUND_HALF_UP, Context, Decimal, localcontext

ROUNDINGS = {"half-even": ROUND_HALF_EVEN, "half-up": ROUND_HALF_UP, "truncate": ROUND_DOWN}
NEARLY_EXACT = Context(prec=200)
PRECISION = 12
RUNS = 4000
MAX_OVERESTIMATE = 8

# In a long routine, the roundings seldom all go the worst way.
MAX_LONG_OVERESTIMATE = 16

# Each input is (name, low, high, digits), and has any number of digits if that's None.
ROUTINES = [
    ([("x", "1", "1e8", 10)], ["y = sqrt(x + 1) - sqrt(x)"]),
    ([("x", "1", "1e8", None)], ["y = 1 / (sqrt(x + 1) + sqrt(x))"]),
    ([("x", "1", "1e6", None)], ["y = 1 / x - 1 / (x + 1)"]),
    ([("x", "1.01", "1.1", None)], ["y = x*x*x - 3*x*x + 3*x - 1"]),
    ([("x", "-360", "-1e-9", 10)], ["y = abs(x) * 3.14159265358979323846 / 180"]),
    ([("x", "1e-9", "0.78", None)], ["s = x * x", "y = x * (1 - s/6 * (1 - s/20 * (1 - s/42)))"]),
    ([("x", "1", "100", 10)], ["a = (1 + x) / 2", "b = (a + x/a) / 2", "y = (b + x/b) / 2"]),
    (
        [("r", "1e-6", "0.1", None), ("p", "1", "1e6", 10)],
        ["g = (1 + r) * (1 + r)", "h = g * g * g", "y = p * r * h / (h - 1)"],
    ),
    (
        [("a", "1", "2", 10), ("b", "100", "1e4", 10), ("c", "1", "2", 10)],
        ["y = (sqrt(b*b - 4*a*c) - b) / (2*a)"],
    ),
]


def analyze(inputs, lines, rounding, precision):
    text = f"precision {precision}\nrounding {rounding}\ngoal 10 digits\n"
    for name, low, high, digits in inputs:
        text += f"input {name} in [{low}, {high}]" + (f" digits {digits}\n" if digits else "\n")
    done = subprocess.run(
        [os.environ["PROGRAM"]], input=text + "\n".join(lines), capture_output=True, text=True
    )
    assert done.returncode == (1 if "not proved" in done.stdout else 0), done
    return done.stdout


def figure(report, pattern):
    return Decimal(re.search(pattern, report).group(1))


def random_input(low, high, digits):
    if random.random() < 0.1:
        return Decimal(random.choice([low, high]))
    low, high = float(low), float(high)
    along = random.random()
    along = random.choice([along, along**8, 1 - along**8])
    value = low * (high / low) ** (1e-7 + along * (1 - 2e-7))
    return Context(prec=digits or 30).create_decimal(value)


# The unary plus rounds an input or a constant as the calculator reads it.
def compiled(lines):
    source = re.sub(r"\b\d[\d.]*", r"(+Decimal('\g<0>'))", "\n".join(lines))
    return compile(source, "routine", "exec")


def result(code, values, context):
    with localcontext(context):
        names = {name: +value for name, value in values.items()}
        exec(code, {"Decimal": Decimal, "sqrt": root}, names)
        return names["y"]


# Python's own root ignores the context's rounding.
def root(value):
    return +value.sqrt(NEARLY_EXACT)


# Returns how many times the worst error that was seen goes into the looser of the two bounds.
def check(inputs, lines, rounding, precision):
    report = analyze(inputs, lines, rounding, precision)
    low, high = figure(report, r"within \[(\S+),"), figure(report, r"within \S+ (\S+)\]")
    absolute = figure(report, r"Absolute error +at most (\S+)")
    relative = figure(report, r"Relative error +at most (\S+)")
    lowest = int(figure(report, r"Lowest precision +(\d+)"))

    code = compiled(lines)
    worst_absolute = worst_relative = 0
    for _ in range(RUNS):
        values = {name: random_input(*rest) for name, *rest in inputs}
        exact = result(code, values, NEARLY_EXACT)
        working = result(code, values, Context(precision, ROUNDINGS[rounding]))
        advised = result(code, values, Context(lowest, ROUNDINGS[rounding]))
        with localcontext(NEARLY_EXACT):
            assert low <= exact <= high, (report, values)
            assert abs(advised / exact - 1) <= Decimal("5e-11"), (report, values)
            worst_absolute = max(worst_absolute, abs(working - exact))
            worst_relative = max(worst_relative, abs(working / exact - 1))

    print(f"{lines[-1]}, {rounding}: {absolute / worst_absolute:.2f} {relative / worst_relative:.2f}")
    assert worst_absolute <= absolute, (report, worst_absolute)
    assert worst_relative <= relative, (report, worst_relative)
    return max(absolute / worst_absolute, relative / worst_relative)


# Each of these keeps t positive, so the analyzer has to give both bounds.
STAGES = [
    "(t + x / t) / 2",
    "t * x + K",
    "K / t + x",
    "sqrt(t * t + x)",
    "t / (t + K) * x",
    "abs(-t - x) - t / 3",
    "(t + K) - K",
]


def long_routine():
    lines, last = [], "x"
    count = random.randint(5, 15)
    for at in range(count):
        constant = f"{random.randint(1, 9)}.{random.getrandbits(random.choice([4, 80]))}"
        stage = re.sub(r"\bt\b", last, random.choice(STAGES)).replace("K", constant)
        last = "y" if at == count - 1 else f"t{at}"
        lines.append(f"{last} = {stage}")
    return [("x", "0.7", "1.9", random.choice([10, None]))], lines


random.seed(1)
for inputs, lines in ROUTINES:
    for rounding in ROUNDINGS:
        assert check(inputs, lines, rounding, PRECISION) <= MAX_OVERESTIMATE

for precision in range(10, 21):
    rounding = list(ROUNDINGS)[precision % len(ROUNDINGS)]
    assert check(*long_routine(), rounding, precision) <= MAX_LONG_OVERESTIMATE
