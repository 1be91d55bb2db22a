#!/usr/bin/env -S python3 -B
"""Signals a game whose terminal nobody has read for a minute.

Run it in an empty folder, with the built program's whole path in PROGRAM.
"""
import sys
import time
from pathlib import Path
from signal import SIGHUP, SIGTERM

sys.path.append(str(Path(__file__).resolve().parent.parent / "test"))
from pty_game import DIPPED_AT_5, Game, run_together


def signal_after_a_minute(signal):
    with Game() as game:
        game.dip_at_5()
        time.sleep(60)
        game.process.send_signal(signal)
        assert game.process.wait(15) == -signal
        game.start()
        assert game.left_cloth() == DIPPED_AT_5, game.screen()


if __name__ == "__main__":
    run_together((signal_after_a_minute, SIGTERM), (signal_after_a_minute, SIGHUP))
