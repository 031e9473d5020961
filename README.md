# Broadcast Clip Retrieval Desk

A TCP server where researchers mark excerpts of archived programs, and get a plan for retrieving them from tape.

    stet build
    tmp/main --listen 127.0.0.1:7025 --staff staff.txt
