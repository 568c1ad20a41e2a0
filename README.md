# Field Survey Flight Plans

A TCP server that plans back-and-forth crop photography flights.

    stet build
    tmp/main --listen 127.0.0.1:7400 --data data
