# Show Your Working, Robbers

A party game for robbers jammed in a revolving door, played over TCP with any line-by-line client.

    stet build
    tmp/main --listen 127.0.0.1:4000
