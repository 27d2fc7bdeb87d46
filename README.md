# Where Sounds Come From

A TCP server for audio games, which works out where each sound seems to come from.

    stet build
    tmp/main --listen 127.0.0.1:7400
