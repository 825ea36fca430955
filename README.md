# Teaching Engine Computer

A simulated car and its engine computer, for automotive students to diagnose over TCP.

    stet build
    tmp/main --listen 127.0.0.1:7000

Connect with `nc 127.0.0.1 7000`, and send `HELP`.
