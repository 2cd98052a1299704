#!/usr/bin/env python3
# Kills the built program, PROGRAM, in the middle of a week, and comes back to it. This tries the
# real disk and package.stet's limits. The rest of saving is tested in src/coming_back.tests and
# src/week_file.tests.
import fcntl, os, pty, re, select, struct, subprocess, tempfile, termios


# Spaces don't count, since the program may move the cursor in their place.
def wait_for(terminal, text):
    drawn = b""
    while text.replace(" ", "").encode() not in re.sub(rb" |\x1b\[[0-9;?]*[A-Za-z]", b"", drawn):
        assert select.select([terminal], [], [], 10)[0], f"it didn't show {text}, but {drawn}"
        drawn += os.read(terminal, 65536)


# Gets past the rules, types the keys, and kills the program once it shows `text`.
def play_until_killed(options, keys, text):
    terminal, its_end = pty.openpty()
    fcntl.ioctl(terminal, termios.TIOCSWINSZ, struct.pack("4H", 24, 80, 0, 0))
    child = subprocess.Popen(
        [os.environ["PROGRAM"], *options],
        stdin=its_end,
        stdout=its_end,
        env={**os.environ, "TERM": "xterm"},
    )
    try:
        wait_for(terminal, "A week has 7 days")
        os.write(terminal, f"\r{keys}".encode())
        wait_for(terminal, text)
    finally:
        child.kill()
        child.wait()


with tempfile.TemporaryDirectory() as folder:
    week = ["--week", f"{folder}/baths"]
    play_until_killed(week + ["--day", "1"], "wwab\rw", "Hour 2 of 12  Wood 7 → 8")
    play_until_killed(week, "", "Hour 2 of 12  Wood 7 → 7  Tips 2")
    assert os.listdir(folder) == ["baths"]
