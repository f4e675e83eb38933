"""A small shop whose tests look thorough, and aren't."""


def shipping(cents):
    if cents >= 5000:
        return 0
    return 499


def boxes_needed(items, per_box):
    boxes = 0
    while items > 0:
        items -= per_box
        boxes += 1
    return boxes


def refund(cents, is_damaged):
    return cents if is_damaged else cents // 2
