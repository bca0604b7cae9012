expect rate_of(3, 90m) == 2
expect rate_of(1, 3h) == 0.333333
expect rate_of(-1, 3h) == -0.333334
expect rate_of(1, 0s) is none
expect rate_of(1, -1h) is none
expect rate_of(300, 1us) is none
expect rate_of(2_000_000_000_000, 1us) is none
