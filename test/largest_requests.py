#!/usr/bin/env python3
"""Sends the built server requests of the sizes that NOTES.md allows. Each has to be accepted."""
from built_server import Server, era

INDENTED = {"indent": 4}

with Server("data") as server:
    server.open_site()

    # An ordinary site of 500 wells, each on its own line, as an editor would lay its file out.
    wells = era([f"Kaverne {n}" for n in range(500)], lambda unit: {"series": [unit]})
    server.call("POST", "/plants", wells, INDENTED)
    assert server.call("GET", "/plants")["plants"] == [wells]
