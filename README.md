# Word Tournament Room
A TCP server that keeps the scores, standings and pairings of a word game tournament.
