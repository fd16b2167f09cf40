"""A simulated well, with connections and a trip each day.

The simulation runs forward, carrying each second's rock up the hole, and a reading's value is the
depth that its rock really came from.
"""
import collections

START_MS = 1_700_000_000_000
START_MM = 1_000_000
TOP_RATES = ["--max-pump-rate", "120", "--max-drill-rate", "22"]
LAG_ROWS = [(0, 0), (100_000, 200_000)]


def lag(depth_mm):
    return 2 * depth_mm / 1000


def simulate(seconds):
    """Returns the three sensors' frames, and the hole's final depth."""
    depths, strokes, readings = [], [], []
    rising = collections.deque()
    hole = bit = START_MM
    count = 0
    for second in range(seconds):
        now = START_MS + 1000 * second
        into_day = second % 86_400
        is_tripping = 72_000 <= into_day < 79_200
        if is_tripping:
            bit = hole * abs(into_day - 75_599) // 3600
        elif second % 3600 < 3300:  # The rest of each hour is for adding pipe, with the pumps off.
            count += 1 if second % 7200 < 3600 else 2
            bit = hole = hole + 2 + second // 600 % 5
            rising.append((count + lag(hole), hole))

        depths.append(f"DEPTH {now} {bit / 1000:.3f}")
        strokes.append(f"STROKES {now} {count}")
        surfaced = None
        while rising and rising[0][0] <= count:
            _, surfaced = rising.popleft()
        if surfaced is not None:
            readings.append(f"CUTTINGS {now} origin {surfaced}")
    return depths, strokes, readings, hole
