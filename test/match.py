#!/usr/bin/env python3
"""Plays matches through the built program, PROGRAM, on a real terminal and a real disk."""
import contextlib, fcntl, os, pathlib, pty, re, select, shutil, struct, subprocess, termios

PROGRAM = os.environ["PROGRAM"]


class Sitting:
    """Starts the program, and leaves the page of rules."""

    def __init__(self, *arguments):
        self.terminal, its_end = pty.openpty()
        fcntl.ioctl(its_end, termios.TIOCSWINSZ, struct.pack("4H", 24, 80, 0, 0))
        self.process = subprocess.Popen(
            [PROGRAM, *arguments], stdin=its_end, stdout=its_end, stderr=its_end,
            env={**os.environ, "TERM": "xterm", "LANG": "C.UTF-8"})
        os.close(its_end)
        self.output = b""
        self.wait_for("Turns at the Sluice")
        self.press("\r", "? rules")

    def screen(self):
        """Returns the last whole frame, with single spaces between its words."""
        frames = self.output.rpartition(b"\x1b[?2026l")[0].decode()
        cells, row, column = {}, 1, 1
        for numbers, command, char in re.findall(r"\x1b\[([^A-Za-z]*)([A-Za-z])|(.)", frames):
            if char:
                cells[row, column] = char
                column += 1
            elif command == "H":
                row, column = map(int, numbers.split(";"))
        lines = ("".join(cells.get((y, x), " ") for x in range(1, 81)) for y in range(1, 25))
        return "\n".join(" ".join(line.split()) for line in lines)

    def wait_until(self, is_ready):
        while not is_ready(self.screen()):
            assert select.select([self.terminal], [], [], 10)[0], self.screen()
            self.output += os.read(self.terminal, 65536)

    def wait_for(self, text):
        self.wait_until(lambda screen: text in screen)

    def press(self, keys, expected):
        os.write(self.terminal, keys.encode())
        self.wait_for(expected)

    def quit(self):
        """Messages on standard error are held until the screen is given back. There should be none."""
        os.write(self.terminal, b"q")
        assert self.process.wait(10) == 0
        with contextlib.suppress(OSError):  # Linux ends a terminal's output with an error.
            while more := os.read(self.terminal, 65536):
                self.output += more
        os.close(self.terminal)
        assert self.output.endswith(b"\x1b[?1049l"), self.output[-200:]

    def kill(self):
        self.process.kill()
        self.process.wait()
        os.close(self.terminal)


def table(screen):
    return screen.split("\n")[18:22]


def refusal_of(file):
    """Returns what's printed when the program refuses this file."""
    run = subprocess.run([PROGRAM, "--match", file], capture_output=True, text=True, timeout=10)
    assert (run.returncode, run.stdout) == (1, ""), run
    return run.stderr


def check_resumes_with(file, *moves):
    game = Sitting("--match", file)
    assert all(move in game.screen() for move in moves), game.screen()
    game.quit()


def check_saving_goes_on(game, file):
    """You have closed a, and q is asking. Mara's move then has to save both."""
    game.press("n ", "opened d")
    assert "isn't saved" not in game.screen()
    game.quit()
    check_resumes_with(file, "closed a", "opened d")


def kill_after_every_step(file, options, verdict, totals):
    """Plays plainly. The options are only given at the start, so the file has to keep them."""
    game = Sitting("--match", file, "2", *options)
    while "the match" not in (before := game.screen()):
        assert ("Gentle rivals" in before) == ("--gentle" in options), before
        if "next season" in before:
            keys = b"n"
        elif "Your turn" in before:
            keys = b"b\r" if re.search("a.×", before) else b"a\r"
        else:
            keys = b" "

        # A step is done when the mark for whose turn it is moves, or comes, or goes.
        turn = [line.startswith("»") for line in table(before)]
        os.write(game.terminal, keys)
        game.wait_until(lambda screen: [line.startswith("»") for line in table(screen)] != turn
                        or ("harvest is in" in screen) != ("harvest is in" in before))
        game.kill()
        game = Sitting("--match", file)

    game.wait_for(verdict)
    game.wait_for(totals)
    game.quit()


def lose_the_folder_for_a_move():
    os.mkdir("lost")
    game = Sitting("--match", "lost/match", "2")
    shutil.rmtree("lost")
    game.press("a\rq", "The match isn't saved. Quit anyway?")

    os.mkdir("lost")
    check_saving_goes_on(game, "lost/match")


def save_on_quitting():
    game = Sitting("--match", "removed", "2")
    game.press("a\r?", "Turns at the Sluice")
    os.remove("removed")
    game.quit()
    check_resumes_with("removed", "closed a")


def leave_what_takes_the_files_place():
    game = Sitting("--match", "taken", "2")
    os.mkfifo("intruder")
    os.rename("intruder", "taken")
    game.press("a\rq", "The match isn't saved. FILE was changed elsewhere. Quit anyway?")
    assert pathlib.Path("taken").is_fifo()

    os.remove("taken")
    check_saving_goes_on(game, "taken")


def refuse_what_is_no_match():
    os.mkfifo("pipe")
    for name in ["pipe", "nowhere/match"]:
        refusal = refusal_of(name)
        assert refusal.count("\n") == 1 and name in refusal, refusal


def treat_a_link_as_what_it_leads_to(name, *targets):
    """Each target is a link to the next. The last is a file in NAME/saves, which comes and goes."""
    os.makedirs(name, exist_ok=True)
    links = [str(pathlib.Path(name, link)) for link in ["link", *targets[:-1]]]
    for link, target in zip(links, targets):
        os.symlink(target, link)

    refusal = refusal_of(links[0])
    assert refusal == f'sluice: "{links[0]}": no such file or folder\n', refusal

    os.makedirs(f"{name}/saves/2027")
    Sitting("--match", links[0], "2").quit()

    game = Sitting("--match", links[0])
    os.rename(f"{name}/saves", f"{name}/away")
    game.press("a\rq", "The match isn't saved. Quit anyway?")
    os.rename(f"{name}/away", f"{name}/saves")
    game.press("n?", "Turns at the Sluice")
    game.quit()

    check_resumes_with(os.path.realpath(links[0]), "closed a")
    assert [os.readlink(link) for link in links] == list(targets)


kill_after_every_step("usual", [], "Mara wins the match, with 101 sacks.",
                      "You 13 14 15 42\nMara 17 38 46 101\nOsk 29 27 20 76")
kill_after_every_step("gentle", ["--gentle"], "Mara wins the match, with 182 sacks.",
                      "You 51 47 47 145\nMara 64 58 60 182\nOsk 54 51 43 148")
lose_the_folder_for_a_move()
save_on_quitting()
leave_what_takes_the_files_place()
refuse_what_is_no_match()
treat_a_link_as_what_it_leads_to(".", "saves/match")
treat_a_link_as_what_it_leads_to("near", "saves/match")
treat_a_link_as_what_it_leads_to("deep", "saves/2027/match")
treat_a_link_as_what_it_leads_to("around", "../around/saves/match")
treat_a_link_as_what_it_leads_to("absolute", os.path.abspath("absolute/saves/match"))
treat_a_link_as_what_it_leads_to("chain", "second", "third", "saves/match")
