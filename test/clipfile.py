"""How the scripts write a collection, run the built program on it and read its index."""
import csv
import os
import pathlib
import resource
import subprocess

COLUMNS = ["file", "paper", "number", "date", "weekday", "solution", "solution_day"]


def note(number, **cells):
    """Returns the row for a scan of one of the Echo's puzzles. With file="", it has no scan."""
    return {"file": f"{number}.jpg", "paper": "Echo", "number": number, **cells}


class Collection:
    """A folder of the Echo's puzzles, on which every command has to end with `exit_code`.

    `max_seconds` limits each command by the clock. `max_cpu_seconds` limits its time on the
    processor, so that a busy machine or a slow disk doesn't count.
    """

    def __init__(self, folder, exit_code, has_scans=True, max_seconds=None, max_cpu_seconds=None):
        self.folder = pathlib.Path(folder)
        self.exit_code = exit_code
        self.has_scans = has_scans
        self.max_seconds = max_seconds
        self.max_cpu_seconds = max_cpu_seconds

    def write(self, calendar, notes):
        self.folder.mkdir(exist_ok=True)
        (self.folder / "papers.txt").write_text("\n".join(["paper Echo", *calendar]))
        with open(self.folder / "notes.csv", "w") as file:
            writer = csv.DictWriter(file, COLUMNS, lineterminator="\n")
            writer.writeheader()
            writer.writerows(notes)

        for row in notes:
            if self.has_scans and row["file"]:
                (self.folder / row["file"]).touch()

    def run(self, command):
        result = subprocess.run(
            [os.environ["PROGRAM"], command, self.folder],
            capture_output=True,
            text=True,
            timeout=self.max_seconds,
            preexec_fn=self._limit_cpu if self.max_cpu_seconds else None,
        )
        ran = f"`{command} {self.folder}`"
        assert result.returncode >= 0, f"{ran} was killed; max_cpu_seconds={self.max_cpu_seconds}"
        outcome = (result.returncode, result.stderr)
        assert outcome == (self.exit_code, ""), (ran, outcome)
        return result.stdout

    def index(self):
        return list(csv.DictReader(self.run("index").splitlines()))

    def _limit_cpu(self):
        resource.setrlimit(resource.RLIMIT_CPU, (self.max_cpu_seconds, self.max_cpu_seconds))
