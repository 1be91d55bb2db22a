#!/usr/bin/env -S python3 -B
"""Stalls a real terminal under the built program, by the real clock."""
import time
from signal import SIGHUP, SIGTERM

from pty_game import DIPPED_AT_5, Game, run_together


def expect_dip_kept(game):
    game.start()
    assert game.left_cloth() == DIPPED_AT_5 and 8 <= game.minutes_past_one() <= 12, game.screen()


def signal_in_stall(signal):
    with Game() as game:
        game.dip_at_5()
        game.stall()
        game.wait(3)
        game.process.send_signal(signal)
        assert game.wait_for_end(15) == -signal
        expect_dip_kept(game)


def signal_while_unread():
    with Game() as game:
        game.dip_at_5()

        # A soaking soon fills the terminal's buffer, partway through a frame.
        game.press("\t8")
        time.sleep(3)
        game.process.send_signal(SIGTERM)
        assert game.process.wait(15) == -SIGTERM
        expect_dip_kept(game)


if __name__ == "__main__":
    run_together(
        (signal_in_stall, SIGTERM),
        (signal_in_stall, SIGHUP),
        (signal_while_unread,),
    )
