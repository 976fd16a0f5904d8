#!/usr/bin/env python3
"""Runs test/memory_crowds.py's checks at sizes that take too long for the gate."""
import sys
from pathlib import Path

sys.path.append(str(Path(__file__).resolve().parent.parent / "test"))
import memory_crowds as crowds
from clients import run

for megabytes, count in [(400, 190), (400, 230), (1024, 500)]:
    run(crowds.stuck_subscribers_get_their_events, megabytes, count)
run(crowds.subscriptions_leave_and_acknowledge, 1024, 500)
run(crowds.upgraded_subscriptions_return_together, 400, 300)
run(crowds.a_crowd_catches_up_at_once, 500, 1990)

crowds.draw_publishers(64)
crowds.draw_publishers(400)
crowds.draw_stuck_crowds(400, sizes=[500, 30_000, 60_000, 1_000_000])
for megabytes, rounds in [(64, 10), (200, 6), (400, 3), (1024, 2)]:
    crowds.draw_full_brokers(megabytes, rounds)

# One event takes memory for each of very many subscriptions, when it's nearly full already.
run(crowds.a_full_broker_harms_nobody, 200, 60, 0, 45_000, 1)
run(crowds.a_full_broker_harms_nobody, 200, 0, 0, 20_000, 1)
