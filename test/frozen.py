#!/usr/bin/env python3
# Plays the built program, PROGRAM, on a terminal that stays open but stops reading, as a stalled
# connection does. The cases run side by side, each with a state folder of its own.
#
# It's in Python because each case reads `dawn --annals`, and a Stet script's command can't put an
# option after PROGRAM.
import fcntl, os, pty, re, select, signal, struct, subprocess, tempfile, termios, time
from concurrent.futures import ThreadPoolExecutor

PROGRAM = os.environ["PROGRAM"]


class Window:
    def __init__(self):
        self.env = {"XDG_STATE_HOME": tempfile.mkdtemp(dir=os.getcwd()), "TERM": "xterm-256color"}
        self.terminal, far_end = pty.openpty()
        fcntl.ioctl(self.terminal, termios.TIOCSWINSZ, struct.pack("HHHH", 24, 80, 0, 0))
        self.game = subprocess.Popen(
            [PROGRAM, "1"], stdin=far_end, stdout=far_end, stderr=far_end, env=self.env,
            start_new_session=True,
        )
        os.close(far_end)

    # Begins a reign on planet 1, and reads until it's an hour old. That takes about two seconds.
    def __enter__(self):
        self.read_until("begin the reign")
        self.press("\r")
        self.read_until("32°N 17°W")
        return self

    def __exit__(self, *_):
        self.game.kill()
        self.game.wait()

    def press(self, keys):
        os.write(self.terminal, keys.encode())

    def read(self):
        assert select.select([self.terminal], [], [], 10)[0], "it drew nothing more"
        try:
            return os.read(self.terminal, 65536)
        except OSError:  # Linux says this once the game has ended.
            return b""

    def read_until(self, text):
        output = b""
        while text.encode() not in output:
            more = self.read()
            assert more, f"it ended before it showed {text}"
            output += more

    def exit_status(self):
        while self.read():
            pass
        return self.game.wait(10)

    def annals(self):
        return subprocess.check_output([PROGRAM, "--annals"], env=self.env, text=True)

    def expect_unfinished(self):
        annals = self.annals()
        early = r"Planet 1, unfinished\. Reigned for (1 hour|2 hours): .*\n"
        assert re.fullmatch(early, annals), annals

    def press_while_frozen(self, keys):
        time.sleep(3)
        self.press(keys)
        time.sleep(30)


def pause():
    with Window() as window:
        window.press_while_frozen("p")
        window.read_until("Paused.")
        assert window.annals() == "No reigns yet.\n", window.annals()
        window.press("qy")
        assert window.exit_status() == 0
        window.expect_unfinished()


def leave(keys, status):
    with Window() as window:
        window.press_while_frozen(keys)
        assert window.exit_status() == status
        window.expect_unfinished()


def press_nothing():
    with Window() as window:
        window.press_while_frozen("")
        window.read_until("32°N 36°W")
        window.press("qy")
        assert window.exit_status() == 0
        window.expect_unfinished()


def send_signal(kind, delay):
    with Window() as window:
        time.sleep(delay)
        window.game.send_signal(kind)
        assert window.game.wait(15) == -kind
        window.expect_unfinished()


cases = [(pause,), (leave, "qy", 0), (leave, "\x03", 130), (press_nothing,)] + [
    (send_signal, kind, delay) for kind in (signal.SIGTERM, signal.SIGHUP) for delay in (1, 3, 20)
]

with ThreadPoolExecutor(len(cases)) as pool:
    runs = [pool.submit(*case) for case in cases]

failures = [
    f"{case[0].__name__}{case[1:]}: {run.exception()!r}"
    for case, run in zip(cases, runs) if run.exception()
]
if failures:
    raise SystemExit("\n".join(failures))
