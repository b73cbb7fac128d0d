#!/usr/bin/env python3
"""Stops the built relay while many models are connected. The other scripts' have left by then."""
from relay import Client, running_relay

with running_relay():
    models = [Client() for _ in range(100)]
    for number, model in enumerate(models):
        model.send("join", f"run{number // 2}", f"model{number}", 60, "0-100")
    assert [model.read() for model in models] == [["joined"]] * 100
