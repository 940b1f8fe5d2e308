#!/usr/bin/env python3
# Runs the built program on CORDIC sines, whose branches give thousands of paths.
import math
import os
import re
import subprocess

# Each run takes 15 seconds or less, and this leaves room for a slower machine.
TIME_LIMIT = 120


def analyze(rounds, digits, *options):
    lines = ["precision 14", "goal absolute 1e-10", f"input z0 in [0.1, 1.5] {digits}"]
    lines += ["x0 = 0.6072529350", "y0 = 0"]
    for i in range(rounds):
        lines += [
            f"d{i} = if(z{i} >= 0, 1, -1)",
            f"x{i + 1} = x{i} - d{i}*y{i}/{2**i}",
            f"y{i + 1} = y{i} + d{i}*x{i}/{2**i}",
            f"z{i + 1} = z{i} - d{i}*{math.atan(2**-i):.10f}",
        ]
    text = "\n".join(lines + [f"r = y{rounds}"])
    command = [os.environ["PROGRAM"], *options]
    return subprocess.run(command, input=text, capture_output=True, text=True, timeout=TIME_LIMIT)


# A typed angle stays exact.
for rounds, options in [(14, []), (10, []), (10, ["--boxes", "200"])]:
    done = analyze(rounds, "digits 10", *options)
    assert done.returncode == 0 and "Lowest precision  11 digits" in done.stdout, done
    assert "Every comparison goes the same way" in done.stdout, done
    assert not re.search(r"z\d+ - ", done.stdout), done

# Any other angle may be turned the wrong way, at every precision.
done = analyze(6, "", "--max-precision", "100")
assert done.returncode == 1 and "none up to 100 digits proves the goal" in done.stdout, done
