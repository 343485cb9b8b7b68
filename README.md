# flatsorted
Sorted maps and sets held in one contiguous array, for data that's read far more often than it changes.
