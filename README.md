# Half Eagle, Half Lion

A board game where two players share one griffin and bid for each move, served over TCP.

    stet build
    tmp/main --listen 127.0.0.1:9000
