# risktable

Fits a small claims model over hashed combinations of the features of made-up courier trips.

    stet build -o tmp/risktable
    tmp/risktable --help
