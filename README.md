# Teaching Engine Computer

A simulated car and its engine computer, for automotive students to diagnose over TCP.

    stet build
    export INSTRUCTORS=pat:$(openssl rand -hex 16)
    tmp/main --listen 127.0.0.1:7000

Connect with `nc 127.0.0.1 7000`, and send `HELP`.
