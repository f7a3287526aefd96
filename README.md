# Break the Ant Mill

A TCP server with a living ant colony, whose blind followers can lock into a fatal circle.
Players are the scouts who draw them out.

    stet build
    tmp/main --listen 127.0.0.1:9000
    nc 127.0.0.1 9000
