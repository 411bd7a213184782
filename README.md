# Railway up the Cliff

A game for the terminal, in which you build and run a mountain railway.
