# Card dealing machine

A TCP server that simulates a tabletop card dealer, for whoever builds its remote.

    stet build
    tmp/main --listen 127.0.0.1:7000
