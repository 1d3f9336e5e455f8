"""Separates use per guest from steady loss, for regression.stet.

Least squares alone would blame a leak on the guests. So a line made of medians, which a few wild
periods can't move, first picks out the ordinary periods, and the regression runs on those.
"""
from statistics import linear_regression, median

from stet import Line

# Two periods only say something about the slope if they differ by this many guests a night.
MIN_SPREAD = 1.0

# Each period is compared with about this many others, so that decades of readings stay quick.
PARTNERS = 200


def fit(samples, variation):
    rough = median_line(samples)
    if rough is None:
        return None

    kept = ordinary(samples, rough, variation)
    if max(s.guests for s in kept) - min(s.guests for s in kept) < MIN_SPREAD:
        return None

    # One point for each day, since a long period's average is surer than a short one's.
    guests = [s.guests for s in kept for _ in range(s.days)]
    liters = [s.liters for s in kept for _ in range(s.days)]
    per_guest, loss = linear_regression(guests, liters)
    if loss < 0:
        # A tank can't make water, so the best possible line is the best one with no loss.
        per_guest, loss = linear_regression(guests, liters, proportional=True)
    return Line(per_guest, loss, len(kept))


def median_line(samples):
    """Siegel's repeated medians. Returns None if no two periods are far enough apart."""
    ordered = sorted(samples, key=lambda s: s.guests)
    partners = ordered[: -1 : len(ordered) // PARTNERS + 1] + ordered[-1:]
    slopes = []
    for sample in samples:
        to_others = [
            (other.liters - sample.liters) / (other.guests - sample.guests)
            for other in partners
            if abs(other.guests - sample.guests) >= MIN_SPREAD
        ]
        if to_others:
            slopes.append(median(to_others))
    if not slopes:
        return None

    per_guest = median(slopes)
    loss = median(s.liters - per_guest * s.guests for s in samples)
    return Line(per_guest, loss, len(samples))


def ordinary(samples, line, variation):
    """The samples that are near the line, which are always at least half of them."""
    # The line is no surer than the typical sample, and even a perfect dipstick rounds to a liter.
    least_doubt = max(1, median(s.doubt for s in samples))

    def distance(sample):
        use = line.per_guest * sample.guests
        allowed = max(sample.doubt, least_doubt) + variation * abs(use)
        return abs(sample.liters - use - line.loss) / allowed

    # If the readings are rougher than the owner thinks, go by how rough they are.
    limit = max(1, 3 * median(map(distance, samples)))
    return [s for s in samples if distance(s) <= limit]
