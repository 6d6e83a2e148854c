# Notes

## Rules that must always hold

1. A span is never switched on while a worker is attached to it, whoever is covering, and nobody attaches to a span that's on.
2. At every junction, the power arriving matches the power leaving and what's really used there, after any ration.
3. A village with no connected path to a generator is dark, and one with a path has light. A ration never changes who has light.
4. A span that's off carries nothing, and its load divides among the other paths by their resistance.
5. If a dispatcher or a pilot has typed a line in the last 30 island minutes, nobody else takes their seat, switches a span or rations a village while they're the dispatcher, or flies the helicopter that they pilot. During a day, the clock, joining and leaving never switch a span on, or redirect a helicopter that has a pilot, even one who's away.
6. A helicopter never flies on an empty tank.
7. Whoever locks a span out is a worker who's still in the game, and is on no other span.
8. A day is won exactly when at least 95% of its demand was met.
9. A player who has gone quiet can't keep the crew from a switch, a ration or a helicopter for more than 30 island minutes.
10. No village is rationed below half, or for more than 60 lit minutes in a day, whatever anyone types.
11. Every kW that a village wanted and didn't get counts once against the score, and once against that village in the report.
12. An overloaded span's minutes to its trip, as `spans` shows them, are never under half of what's left of the radio's last warning for it.
13. When the island is rationed, each village either has that share or is named as left out, never both.
14. What the radio says of a helicopter's time and fuel agrees with the board straight afterwards.

## Other rules that a player would notice

These are the ones that neither SPEC.md nor README.md gives.

### Roles and being away

- A worker boards only a helicopter that's on the ground, and changes roles only at the Port. Anyone else may leave a seat, or take one that's free, at any time, even in mid-flight. A refused `role` puts nobody out of a seat.
- Only a player's own lines keep them from being away, including those that are refused, too long or not understood. A line counts once it has ended, even if the player is behind with the radio. In a paste that's being slowed, each counts as it's handled.
- The radio says just once that a player is away. It says that they're back before their line is handled.
- Quiet minutes, and being away, carry over to the next day.

### Workers

- A worker stays attached after finishing a job. Any helicopter hovering there can pick them up, and they join its crew.
- A worker whose connection ends climbs down, and the span stays off until somebody switches it on. The lockout doesn't outlast the connection, since an accidental drop mustn't cost the crew the day.

### Helicopters

- The wind at the start of a flight sets how long it takes. Hovering burns more fuel in more wind.
- The radio warns once in a flight, when there are at most 40 L to spare for the way to the Port, and says whether the fuel will last. A helicopter that runs dry lands in a field, and gets half a tank 40 minutes later.
- A helicopter that's left hovering with no crew flies home. It's announced after its first minute of flight, and before any fuel warning. If that minute lands it or runs it dry, the radio says only that.

### Spans and weather

- Both generators can supply any load. Only the spans limit what gets through.
- Valleys get 60% of the forecast wind, and ridges get 130%. The forecast is exact.
- Salt, wind over 25 kt and flying debris add wear. Debris flies where the wind is over 35 kt, more often in more wind, and a hit adds 15% to 34%.
- Wear takes up to half of a span's limit, and doesn't change its resistance. At 100% wear a span snaps, and can't be switched on until it's mended to 50%.
- A trip adds 10% of wear. The span can be switched on again at once, but is still hot.
- The spans' alarms come alphabetically, with at most one for a span after a minute or an order. OVERLOADED is said in place of GLOWING, and either in place of FASTER.

### Rations

- A minute is played with the switches and shares that stand when the clock moves on from it. So a ration that's given at 14:00 counts for that minute, and one that's given and lifted within a minute costs nothing and saves no heat.
- A village that's dark loses all that it wanted, whatever its share. That minute counts as dark, and not as rationed.
- Villages that have had enough in the same minute are announced alphabetically, before that minute's other news.
- A ration that would change no share is refused. `ration all` then says that the island is already at that share, and names any villages that are left out. But for a share under 100 once all twelve have had enough, both it and `whatif all=` get "No: the island has had enough for today."
- Those left out are listed alphabetically, on one line. A share of 100 leaves nobody out.

### Views

- `whatif` accepts the share that a village or the island already has, even 100 for one that has had enough. If several of its villages are refused, it names the first in the alphabet.
- `whatif all=` names those left out on its last line, indented by two spaces, even one that's also named with 100.
- Looking ahead to 19:00 goes by a ration's minutes left, even if its village is dark and isn't using them up.
- The board's list of rations has as many whole entries on each line as fit in 80 columns, counting the comma or full stop, and its later lines are indented by two spaces. Its list of dark villages is one line, however long.
- The score and the report's kWh are rounded down. So a day that reads 95.0% is won, and a village that's short by less than a kWh is listed as "0 kWh short".

### Days

- Nobody switches, rations, flies or works until a player with a role types `start`. The clock stops while nobody is connected.
- At the end of a day everyone returns to the Port, and keeps their role. The next day has fresh damage. A win raises the level, up to 5, and a loss keeps it.

### Lines and connections

- A name is 1 to 16 ASCII letters or digits, shown in lower case. Any other line in its place ends the connection. The name "nobody" is always taken.
- The server holds 100 connections. Once 75 are taken, an Internet address that has 50 gets no more.
- A line may have 512 bytes, and after a burst of 40 such lines a player is slowed to 10 a second. A longer line is refused, and so is a command with a tab or another control character.
- A share is plain digits, with at most one `%` straight after them. A line's first bad span, village or share is answered before any refusal, even if `whatif` names that village again.
- A caller is disconnected after a silent minute when asked for a name, and a player after an hour without typing, or a minute without reading what's waiting.
- A player who falls 64 KB behind misses those messages, is told so, and keeps their role.
