# Notes

## Open questions

- The spec names three jobs, but not what happens when fewer than three people come. Here an empty seat is covered: with no dispatcher, any pilot or worker may switch spans, and with no pilot, a helicopter's workers tell a stand-in where to fly. But anyone may take an empty seat at any time, even in mid-flight, and someone who then does nothing keeps it for an hour, which is nearly four shifts. Should the crew be able to cover for an idle player, or vote them out?
- The spec doesn't say what becomes of a worker whose connection drops on a span. Here they climb down and leave the game. The span stays off until somebody switches it on. So a worker who's stranded by a storm can quit, call again and switch the span on at once. Should a lockout outlast the connection, until a hoist or for some minutes? That would also cost a crew whose player dropped by accident.
- The spec doesn't say whether strangers can reach the server. Here there are no passwords, and no way to mute or remove a player. The limit on typing is for each connection, so a caller who redials, or opens many, can drown the radio. Should there be a limit for each address? That would also slow friends who share one.

## Rules that must always hold

1. A span is never switched on while a worker is attached to it, and nobody attaches to a span that's on.
2. At every junction, the power arriving matches the power used and leaving.
3. A village with no connected path to a generator is dark, and one with a path has light.
4. A span that's off carries nothing, and its load divides among the other paths by their resistance.
5. While somebody is the dispatcher, nobody else switches a span. While a helicopter has a pilot, nobody else flies it. During a day, the clock, joining and leaving never switch a span on, or redirect a helicopter that has a pilot.
6. A helicopter never flies on an empty tank.
7. Whoever locks a span out is a worker who's still in the game, and is on no other span.
8. A day is won exactly when at least 95% of its demand was met.

## Other rules that a player would notice

- Both generators can supply any load. Only the spans limit what gets through.
- Wear takes up to half of a span's limit, and doesn't change its resistance. Salt, wind over 25 kt and flying debris add wear.
- Debris flies where the wind is over 35 kt, more often in more wind, and a hit adds 15% to 34% of wear.
- A span over its limit heats up, and trips off at 100% heat, which adds 10% of wear. It can be switched on again at once, but is still hot.
- At 100% wear a span snaps, and can't be switched on until it's mended to 50%.
- Valleys get 60% of the forecast wind, and ridges get 130%. The forecast is exact.
- The wind at the start of a flight sets how long it takes. Hovering burns more fuel in more wind.
- The radio warns once in a flight, when there are at most 40 L to spare for the way to the Port, and says whether the fuel will last.
- A helicopter that runs dry lands in a field, and gets half a tank 40 minutes later. One that's left hovering with no crew flies home.
- A worker stays attached after finishing a job. Any helicopter hovering there can pick them up, and they join its crew.
- A worker boards only a helicopter that's on the ground, and changes roles only at the Port. A pilot may take or leave an empty seat at any time.
- Nobody switches, flies or works until a player with a role types `start`. The clock stops while nobody is connected.
- The score is shown rounded down, so a day that reads 95.0% is won.
- At the end of a day everyone returns to the Port, and keeps their role. The next day has fresh damage. A win raises the level, up to 5, and a loss keeps it.
- A name is 1 to 16 ASCII letters or digits, shown in lower case. Any other first line ends the connection. The name "nobody" is always taken.
- The server holds 100 connections. Once 75 are taken, an Internet address that has 50 gets no more.
- A line may have 512 bytes, and after a burst of 40 such lines a player is slowed to 10 a second. A longer line is refused, and so is a command with a tab or another control character.
- A caller who's silent for a minute when asked for a name is disconnected.
- A player is disconnected after an hour without typing, or a minute without reading what's waiting.
- A player who falls 64 KB behind misses those messages, is told so, and keeps their role.
