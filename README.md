# The Helicopter Line Crew

A cooperative repair game on an island's power lines, played over TCP with a line-by-line client.
