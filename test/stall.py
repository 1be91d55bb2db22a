#!/usr/bin/env -S python3 -B
"""Stalls a real terminal under the built program, by the real clock."""
import time
from signal import SIGHUP, SIGTERM

from pty_game import DIPPED_AT_5, Game, run_together


def expect_dip_kept(game):
    game.start()
    assert game.left_cloth() == DIPPED_AT_5 and 8 <= game.minutes_past_one() <= 12, game.screen()


def signal_in_stall(signal):
    with Game() as game:
        game.dip_at_5()
        game.stall()
        game.wait(3)
        game.process.send_signal(signal)
        assert game.wait_for_end(15) == -signal
        expect_dip_kept(game)


def signal_while_unread():
    with Game() as game:
        game.dip_at_5()

        # A soaking soon fills the terminal's buffer, partway through a frame.
        game.press("\t8")
        time.sleep(3)
        game.process.send_signal(SIGTERM)
        assert game.process.wait(15) == -SIGTERM
        expect_dip_kept(game)


def lift_in_stall(has_week):
    with Game(has_week) as game:
        game.press("5")
        game.wait_for("█ lift")
        game.wait(0.5)
        game.stall()
        game.wait(1)
        game.press(" ")
        game.wait(15)
        game.recover()
        game.wait_until(lambda: "1" in game.left_cloth() or "2" in game.left_cloth())
        game.wait(1)
        assert game.left_cloth() == DIPPED_AT_5 and "0 of 8 strips" in game.screen(), game.screen()


def press_in_stall(game, keys):
    game.dip_at_5()
    game.stall()
    game.wait(1)
    game.press(keys)
    game.wait(20)
    game.recover()


def pause_in_stall():
    with Game() as game:
        press_in_stall(game, "p")
        game.wait_for("The sun waits")
        game.press("\r")
        game.wait_for("hand over")
        assert game.minutes_past_one() <= 12, game.screen()


def quit_in_stall(keys, status):
    with Game() as game:
        press_in_stall(game, keys)
        assert game.wait_for_end(1) == status
        expect_dip_kept(game)


if __name__ == "__main__":
    run_together(
        (signal_in_stall, SIGTERM),
        (signal_in_stall, SIGHUP),
        (signal_while_unread,),
        (lift_in_stall, True),
        (lift_in_stall, False),
        (pause_in_stall,),
        (quit_in_stall, "qq", 0),
        (quit_in_stall, "\x03", 130),
    )
