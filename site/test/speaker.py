#!/usr/bin/env python3
"""Listens to what leaves the built page, through its real speaker and Chromium's Web Audio."""
import array
import base64
import cmath
import functools
import json
import os
import pathlib
import random
import sys

sys.dont_write_bytecode = True
import chromium

# Bea has the melody and Hugo the bass, until she goes in at the fifth door and he at the eighth.
# Finn has the alto from the fourth door to the sixth.
PLAN = "/?carol=jingle&plan=ACDEBFGH-B-H-DF-E-A"
RATE = 24_000

# The recorder's clock moves in steps of this many seconds.
TICK = 0.05

# A visit takes 9.716 seconds, which is rounded up to a tick.
VISIT_SECONDS = 9.75

# This is 80 decibels below full volume.
SILENCE = 0.0001

# A sound that's cut off has this many seconds to fade.
FADE = 0.25

# The sound may be this many seconds behind the picture. A host's door shuts a second after the
# last note.
MOST_LAG = 0.55


def samples(seconds):
    return round(seconds * RATE)


def click(selector):
    """Returns how many samples had been played by then."""
    tab.run(f"recorder.click({json.dumps(selector)})")
    return tab.run("recorder.position()")


def choose_door(number):
    return click(f".outcome:nth-child({number})")


def wait(seconds):
    return tab.run(f"recorder.wait({seconds})")


def open_page():
    tab.visit(PLAN)
    tab.run("recorder.ready()")
    wait(0.1)


def finish():
    recording = tab.run("recorder.finish()")
    assert recording["rate"] == RATE
    return [array.array("f", base64.b64decode(side)) for side in recording["sides"]]


def peak(sound, start=0, end=None):
    return max(max(map(abs, side[start:end])) for side in sound)


def strength(pitch, side, seconds):
    """How strongly a pitch sounds over the 0.2 seconds from then."""
    turn = 2j * cmath.pi * 440 * 2 ** ((pitch - 69) / 12) / RATE
    heard = side[samples(seconds) : samples(seconds + 0.2)]
    return abs(sum(sample * cmath.exp(turn * at) for at, sample in enumerate(heard))) / len(heard)


@functools.cache
def door_alone(number):
    open_page()
    choose_door(number)
    click(".hear")
    wait(VISIT_SECONDS)
    return finish()


def expect_only_door(number, sound, start, seconds):
    """From `start`, once any earlier sound has faded, there's that door's sound and nothing else."""
    for side, alone in zip(sound, door_alone(number)):
        span = range(samples(FADE), samples(seconds - 0.05))
        error = max(abs(side[start + at] - alone[at]) for at in span)
        assert error < SILENCE, f"Door {number} differs from its own sound by {error}."


def a_door_is_heard_in_tune_and_in_stereo():
    left, right = door_alone(5)
    assert 0.3 < peak([left]) < 1 and 0.3 < peak([right]) < 1

    # The line ends on a long chord of G major, which has B4, G3 and D4.
    for pitch in [71, 55, 62]:
        for side in [left, right]:
            heard = strength(pitch, side, 6.65)
            assert heard > 0.005, (pitch, heard)
            assert all(strength(pitch + by, side, 6.65) < heard / 3 for by in [-1, 1]), pitch

    # The alto stands on the left, and the bass on the right.
    assert strength(62, left, 6.65) > strength(62, right, 6.65)
    assert strength(55, right, 6.65) > strength(55, left, 6.65)


def the_evening_sounds_each_door_as_the_page_reaches_it():
    open_page()
    arrivals = [click(".sing")] + wait(80)
    sound = finish()
    assert len(arrivals) == 8
    for number, start in enumerate(arrivals, 1):
        assert peak(door_alone(number), samples(2), samples(8)) > 0.1
        expect_only_door(number, sound, start, VISIT_SECONDS)

    assert peak(sound, arrivals[-1] + samples(VISIT_SECONDS)) < SILENCE


def stopping_or_changing_anything_silences_the_choir():
    for control in [".sing", ".hear", ".drop", "[role=tab]:last-child"]:
        open_page()
        click(".sing")
        wait(3)
        stopped = click(control)
        wait(12)
        sound = finish()
        assert peak(sound, stopped - samples(0.2), stopped) > 0.1, control
        assert peak(sound, stopped + samples(FADE)) < SILENCE, control


def skipping_ahead_leaves_nobody_behind_singing():
    open_page()
    click(".sing")
    wait(3)
    choose_door(4)
    wait(2.5)
    skipped = choose_door(7)
    wait(8)
    sound = finish()
    assert peak(sound, skipped - samples(0.2), skipped) > 0.1
    expect_only_door(7, sound, skipped, 8)


def the_choir_can_start_again_after_a_stop():
    open_page()
    click(".sing")
    wait(3)
    click(".sing")
    choose_door(6)
    started = click(".hear")
    wait(8)
    expect_only_door(6, finish(), started, 8)


def a_sound_that_was_held_up_does_not_outlast_its_visit():
    open_page()
    click(".hear")
    wait(3)
    tab.run("recorder.setRunning(false)")
    wait(8)
    tab.run("recorder.setRunning(true)")
    resumed = choose_door(7)
    wait(3)
    sound = finish()
    assert peak(sound, resumed - samples(0.2), resumed) > 0.1
    assert peak(sound, resumed) < SILENCE


def a_host_is_not_heard_from_indoors_after_a_hold_up():
    open_page()
    choose_door(5)
    click(".hear")
    wait(3)
    tab.run("recorder.setRunning(false)")
    wait(2)
    tab.run("recorder.setRunning(true)")
    wait(4.3)
    assert tab.run("document.querySelector('.house.singer-bea.home') !== null")
    indoors = tab.run("recorder.position()")
    wait(0.3)

    # Bea's last note is B4.
    heard = strength(71, finish()[0], indoors / RATE)
    assert heard < 0.001, heard


def is_part_of_door(heard, number, earliest, latest):
    """Whether these samples are the door's own, from some moment between the two."""
    alone = door_alone(number)[0] + array.array("f", [0]) * RATE
    return any(
        all(abs(sample - alone[start + at]) < SILENCE for at, sample in enumerate(heard))
        for start in reversed(range(max(samples(earliest), 0), samples(latest)))
    )


def whatever_the_hold_ups_the_sound_keeps_time_with_the_picture():
    for seed in range(3):
        numbers = random.Random(seed)
        open_page()
        click(".sing")
        door, seconds, ticks = 1, 0, []
        while door < 4:
            for is_running in [True, False]:
                for _ in range(numbers.choice([1, 3, 8, 15, 40, 90])):
                    tab.run(f"recorder.setRunning({json.dumps(is_running)})")
                    start = tab.run("recorder.position()")
                    has_moved_on = wait(TICK)
                    ticks.append((door, seconds, start, tab.run("recorder.position()")))
                    door, seconds = (door + 1, 0) if has_moved_on else (door, seconds + TICK)

        left = finish()[0]
        assert peak([left]) > 0.1, seed
        for door, seconds, start, end in ticks:
            if seconds >= FADE:
                is_in_time = is_part_of_door(left[start:end], door, seconds - MOST_LAG, seconds + TICK)
                assert is_in_time, f"Seed {seed}: door {door} is out of time at {seconds:.2f} seconds."


recorder = pathlib.Path(__file__).with_name("recorder.js").read_text()
with chromium.open_tab(os.environ["SITE"], recorder) as tab:
    for test in [
        a_door_is_heard_in_tune_and_in_stereo,
        the_evening_sounds_each_door_as_the_page_reaches_it,
        stopping_or_changing_anything_silences_the_choir,
        skipping_ahead_leaves_nobody_behind_singing,
        the_choir_can_start_again_after_a_stop,
        a_host_is_not_heard_from_indoors_after_a_hold_up,
        a_sound_that_was_held_up_does_not_outlast_its_visit,
        whatever_the_hold_ups_the_sound_keeps_time_with_the_picture,
    ]:
        print(test.__name__.replace("_", " "), flush=True)
        test()
