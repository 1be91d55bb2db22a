#!/usr/bin/env -S python3 -B
"""Quits the built program when its week can't be saved, and looks for the reason."""
from pathlib import Path

from pty_game import Game

LEAVE_SCREEN = b"\x1b[?1049l"

with Game() as game:
    week = Path(game.folder, "week")
    week.rename(week.with_name("aside"))
    week.mkdir()
    game.press("q")
    game.wait_for("Couldn't save the week.")
    game.press("q")
    assert game.wait_for_end(10) == 1 and not any(week.iterdir())

    # Whatever comes before the terminal is put back is lost with the game's screen.
    game.wait_until(lambda: b"the file was changed" in game.output.partition(LEAVE_SCREEN)[2])
