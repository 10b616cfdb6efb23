"""Orders for the scripts, each as the code that's in its link."""
import base64
import json


def code(title, lines):
    return base64.urlsafe_b64encode(json.dumps([title, lines]).encode()).decode().rstrip("=")


def row(title):
    return code(title, [[name, {"crate": [10, 10]}, False, [], [200 * x, 0, 0], [400 * x, 0, 0]]
                        for name, x in [("A", -1), ("B", 0), ("C", 1)]])


def dozen(title):
    places = [(2 * x - 3, 2 * y - 2) for x in range(4) for y in range(3)]
    return code(title, [
        [f"Drum {i}", {"drum": 10}, False, [], [100 * x, 100 * y, 0], [180 * x, 180 * y, 0]]
        for i, (x, y) in enumerate(places)])
