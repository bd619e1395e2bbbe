# redraw

Moves existing random assignments to a new set of weights, while changing as few as probability allows.
