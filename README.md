# Satellite spare amplifier ring

A simulated satellite payload, commanded over UDP.

    stet build
    tmp/main --port 7400
