# Notes

## Open questions

- The spec names three jobs, but not what happens when fewer than three people come. Here an empty seat is covered: with no dispatcher, any pilot or worker may switch spans, and with no pilot, a helicopter's workers tell a stand-in where to fly.
- The spec doesn't say what becomes of a worker whose connection drops on a span. Here they climb down and leave the game. The span stays off until somebody switches it on.

## Rules that must always hold

1. A span is never switched on while a worker is attached to it, and nobody attaches to a span that's on.
2. At every junction, the power arriving matches the power used and leaving.
3. A village with no connected path to a generator is dark, and one with a path has light.
4. A span that's off carries nothing, and its load divides among the other paths by their resistance.
5. While somebody is the dispatcher, nobody else switches a span. While a helicopter has a pilot, nobody else flies it.
6. A helicopter never flies on an empty tank.
