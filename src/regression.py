"""Separates use per guest from steady loss, for regression.stet.

Least squares alone would blame a leak on the guests. So a rough line, which a few wild periods
can't move, first picks out the ordinary periods, and the regression runs on those.
"""
from itertools import combinations, compress
from math import sqrt
from statistics import fmean, linear_regression, median

from stet import Line

# Pairs are made with about this many of the periods, so that decades of readings stay quick.
PARTNERS = 40

# A rough line is judged by about this many.
JUDGES = 1000

# It takes this many weeks to tell which are the odd ones, since a misreading spoils two.
MIN_WEEKS = 5


def fit(weeks, variation):
    samples = [part for week in weeks for part in week.parts]
    weights = weigh(samples, variation)
    if weights is None:
        return None

    # Also leave out the parts of an odd week, if there's still a line without them.
    wholes = weigh([week.whole for week in weeks], variation)
    if wholes and len(wholes) >= MIN_WEEKS:
        is_ordinary = [weight > 0 for week, weight in zip(weeks, wholes) for _ in week.parts]
        if line := least_squares(compress(zip(samples, weights), is_ordinary)):
            return line
    return least_squares(zip(samples, weights))


def is_busier(busy, quiet):
    """Two periods only say something about the slope if they differ by a guest a night or more.

    This goes by whole numbers, since as floats, 16/7 - 9/7 is less than 1.
    """
    return busy.guest_nights * quiet.days >= (quiet.guest_nights + quiet.days) * busy.days


def weigh(samples, variation):
    """Each sample's weight, which is 0 if it's far from the rest. None if there's no line."""
    rough = median_line(samples)
    if rough is None:
        return None

    # No line is surer than the typical sample, and even a perfect dipstick rounds to a liter.
    least_doubt = max(1, median(s.doubt for s in samples))
    doubt_per_guest = variation * abs(rough.per_guest)

    def distance(sample, line):
        """How far a sample is from a line, where 1 is as far as it may ordinarily be."""
        allowed = max(sample.doubt, least_doubt) + doubt_per_guest * sample.guests
        return abs(sample.liters - line.per_guest * sample.guests - line.loss) / allowed

    # A leak that lasts through the busy weeks tilts even the medians. So other lines compete, by a
    # score in which a far sample counts for no more than a near miss.
    judges = spread_out(samples, JUDGES)
    best = min(
        [rough, *lines_through_pairs(samples)],
        key=lambda line: sum(min(distance(s, line), 1) ** 2 for s in judges),
    )

    # If the readings are rougher than the owner thinks, go by how rough they are.
    limit = max(1, 3 * median(distance(s, best) for s in samples))

    def weight(sample):
        """A long period's average is surer than a short one's, and so is a quiet one's."""
        return sample.days / (least_doubt + doubt_per_guest * sample.guests) ** 2

    return [weight(s) if distance(s, best) <= limit else 0 for s in samples]


def least_squares(weighted):
    kept = [(s, weight) for s, weight in weighted if weight > 0]
    ordered = sorted((s for s, _ in kept), key=lambda s: s.guests)
    if not kept or not is_busier(ordered[-1], ordered[0]):
        return None
    guests, liters, weights = zip(*((s.guests, s.liters, weight) for s, weight in kept))

    def best_through(x, y):
        """linear_regression takes no weights, so this scales each point by the root of its own."""
        slope, _ = linear_regression(
            [(it - x) * sqrt(weight) for it, weight in zip(guests, weights)],
            [(it - y) * sqrt(weight) for it, weight in zip(liters, weights)],
            proportional=True,
        )
        return Line(slope, y - slope * x, len(kept))

    # The best line passes through the average. But a tank can't make water, so if that one's loss
    # is negative, the best possible line is the best one with no loss.
    line = best_through(fmean(guests, weights), fmean(liters, weights))
    return line if line.loss >= 0 else best_through(0, 0)


def median_line(samples):
    """Siegel's repeated medians. Returns None if no two periods are far enough apart."""
    partners = spread_out(samples, PARTNERS)
    slopes = []
    for sample in samples:
        to_others = [
            (other.liters - sample.liters) / (other.guests - sample.guests)
            for other in partners
            if is_busier(other, sample) or is_busier(sample, other)
        ]
        if to_others:
            slopes.append(median(to_others))
    if not slopes:
        return None

    per_guest = median(slopes)
    loss = median(s.liters - per_guest * s.guests for s in samples)
    return Line(per_guest, loss, len(samples))


def lines_through_pairs(samples):
    for quiet, busy in combinations(spread_out(samples, PARTNERS), 2):
        if is_busier(busy, quiet):
            per_guest = (busy.liters - quiet.liters) / (busy.guests - quiet.guests)
            loss = quiet.liters - per_guest * quiet.guests
            if per_guest >= 0 and loss >= 0:
                yield Line(per_guest, loss, 2)


def spread_out(samples, count):
    """Up to about `count` samples, evenly from the quietest to the busiest, which are both in."""
    ordered = sorted(samples, key=lambda s: s.guests)
    step = len(ordered) // count + 1
    return ordered[:-1:step] + ordered[-1:]
