"""The largest things that the protocol allows."""

MAX_LINE_SIZE, MAX_ID_SIZE, MAX_LABEL_SIZE, MAX_TAGS = 8192, 64, 32, 10

# How many of the longest ids fit in one SOLD, each after a space.
MAX_SOLD_IDS = (MAX_LINE_SIZE - len("SOLD")) // (1 + MAX_ID_SIZE)


def longest_tags(*first):
    """Returns as many tags as a garment may have: these, and then others of the longest size."""
    fillers = (f"{n:0{MAX_LABEL_SIZE}}" for n in range(MAX_TAGS - len(first)))
    return "+".join([*first, *fillers])
