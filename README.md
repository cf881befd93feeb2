# histories
Checks recorded status changes against a permitted lifecycle, and finds the cheapest explanation in lost, spurious or swapped entries.
