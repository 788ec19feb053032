"""Times the package as it is now against an earlier commit, and exits with 1 if it's slower.

    python3 bench/compare.py COMMIT [CASE...]

It builds today's cases.stet against each version, and runs the two alternately. It prints the
median processor time, and the range of the middle half of the runs. If those ranges overlap, it
counts that as no difference. A busy machine can fool it, so the gate doesn't run it.
"""

import resource
import shutil
import statistics
import subprocess
import sys
import tempfile
from pathlib import Path

RUNS = 11
PROJECT = Path(__file__).resolve().parent.parent


def output_of(*command, **options):
    return subprocess.run(command, check=True, stdout=subprocess.PIPE, **options).stdout


def check_out(commit, folder):
    """Makes a copy of that commit's package, with today's cases."""
    folder.mkdir()
    output_of("tar", "x", input=output_of("git", "archive", commit, cwd=PROJECT), cwd=folder)
    for name in "bench", "test":
        shutil.copytree(PROJECT / name, folder / name, dirs_exist_ok=True)
    return folder


def build(package, program):
    output_of("stet", "build", "bench/cases.stet", "-o", program, cwd=package)
    return program


def time_of(program, case):
    before = resource.getrusage(resource.RUSAGE_CHILDREN)
    output_of(program, case)
    after = resource.getrusage(resource.RUSAGE_CHILDREN)
    return after.ru_utime - before.ru_utime + after.ru_stime - before.ru_stime


def compare(old_program, new_program, case):
    runs = [(time_of(old_program, case), time_of(new_program, case)) for _ in range(RUNS)]
    old, new = (statistics.quantiles(times) for times in zip(*runs))
    verdict = "slower" if new[0] > old[2] else "faster" if new[2] < old[0] else "the same"
    was, now = (f"{median:.2f} s ({low:.2f} to {high:.2f})" for low, median, high in (old, new))
    print(f"{case:18} was {was}, now {now}: {verdict}", flush=True)
    return verdict


def main(commit, *cases):
    with tempfile.TemporaryDirectory() as name:
        folder = Path(name)
        old = build(check_out(commit, folder / "package"), folder / "old")
        new = build(PROJECT, folder / "new")
        verdicts = [compare(old, new, case) for case in cases or output_of(new, text=True).split()]
    return 1 if "slower" in verdicts else 0


if __name__ == "__main__":
    sys.exit(main(*sys.argv[1:]) if sys.argv[1:] else __doc__)
