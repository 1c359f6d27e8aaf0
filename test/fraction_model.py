"""An exact model of whether any traffic comes near some counts, for the scripts to use."""
from fractions import Fraction


def has_traffic(counts, paths, tolerance=0, margins=None):
    """Says whether flows on these paths can bring each link within its leeway of its count.

    A link's leeway is its margin, plus `tolerance` times its count.

    This is the first phase of the simplex method, with Bland's rule. Each link has two equations:
    load + below = count + leeway, and below + above = 2 * leeway.
    """
    columns = sorted({tuple(int(link in path) for link in counts) for path in paths})
    rows = []
    for at, (link, count) in enumerate(counts.items()):
        leeway = count * tolerance + (margins[link] if margins else 0)
        load = [column[at] for column in columns]
        unit = [int(other == at) for other in range(len(counts))]
        rows.append(load + unit + [0] * len(unit) + [count + leeway])
        rows.append([0] * len(load) + unit + unit + [2 * leeway])
    if not rows:
        return True

    # The last row is the traffic that's still unexplained.
    basis = [len(rows[0]) + at for at in range(len(rows))]
    rows.append([sum(column) for column in zip(*rows)])
    while rows[-1][-1] > 0:
        entering = next((at for at, entry in enumerate(rows[-1][:-1]) if entry > 0), None)
        if entering is None:
            return False
        leaving = min(
            (at for at in range(len(basis)) if rows[at][entering] > 0),
            key=lambda at: (Fraction(rows[at][-1], rows[at][entering]), basis[at]),
        )
        chosen = [Fraction(entry, rows[leaving][entering]) for entry in rows[leaving]]
        for at, row in enumerate(rows):
            if row[entering]:
                rows[at] = [a - row[entering] * b if b else a for a, b in zip(row, chosen)]
        rows[leaving], basis[leaving] = chosen, entering
    return True


def has_spare_link(counts, paths, tolerance=0, margins=None):
    """Says whether these counts still conflict when one of them is left out."""
    subsets = ({link: counts[link] for link in counts if link != spare} for spare in counts)
    return not all(has_traffic(subset, paths, tolerance, margins) for subset in subsets)


def has_room(counts, paths, path, margins=None):
    """Says whether some traffic within the margins of these counts uses the path.

    With counts and margins in tenths on up to 16 links, any room at all is room for 1e-7, since the
    determinants are under a million.
    """
    rest = {link: count - Fraction(link in path, 10**7) for link, count in counts.items()}
    highest = [count + (margins[link] if margins else 0) for link, count in rest.items()]
    return all(load >= 0 for load in highest) and has_traffic(rest, paths, 0, margins)
