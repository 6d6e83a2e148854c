# Notes

## Rules that must always hold

1. A span is never switched on while a worker is attached to it, whoever is covering, and nobody attaches to a span that's on.
2. At every junction, the power arriving matches the power leaving and what's really used there, after any ration.
3. A village with no connected path to a generator is dark, and one with a path has light. A ration never changes who has light.
4. A span that's off carries nothing, and its load divides among the other paths by their resistance.
5. If a dispatcher or a pilot has typed a line in the last 30 island minutes, nobody else takes their seat, switches a span or rations a village while they're the dispatcher, or flies the helicopter that they pilot. During a day, the clock, joining and leaving never switch a span on, or redirect a helicopter that has a pilot, even one who's away.
6. A helicopter never flies on an empty tank.
7. Whoever locks a span out is a worker who's still in the game, and is on no other span.
8. A day is won exactly when at least 95% of its demand was met.
9. A player who has gone quiet can't keep the crew from a switch, a ration or a helicopter for more than 30 island minutes.
10. No village is rationed below half, or for more than 60 lit minutes in a day, whatever anyone types.
11. Every kW that a village wanted and didn't get counts once against the score, and once against that village in the report.
12. An overloaded span's minutes to its trip, as `spans` shows them, are never under half of what's left of the radio's last warning for it.
13. When the island is rationed, each village either has that share or is named as left out, never both.
14. What the radio says of a helicopter's time and fuel agrees with the board straight afterwards.

## Other rules that a player would notice

- An empty seat is covered. With no dispatcher, any pilot or worker may switch and ration. With no pilot, a helicopter's own workers may `fly` and `hoist`. Anyone may take an empty seat at any time, even in mid-flight, under the rules for changing roles. There's no vote.
- A dispatcher or a pilot is away once 30 island minutes have passed since their last line. Workers and watchers are never away. Only the minutes of a running day count, and the count, and being away, carry over to the next day.
- Any line counts, even one that's blank, refused, too long or not understood. Nothing that another player does counts.
- A line counts once it has ended, even if the player is behind with the radio. Lines in a paste that's being slowed count one by one, as they're handled.
- The radio says once that a player is away, and the board and `crew` mark them. They keep the seat, but it's covered as an empty one is. Their next line ends that: the radio says that they're back, and then the line is handled. What the others did meanwhile stands.
- Another player may take an away player's seat with `role`. The away player becomes a watcher, and stays connected. A refused `role` leaves them in the seat.
- Going away and coming back move no switch and no helicopter. A helicopter whose pilot is away doesn't fly home by itself.
- A worker whose connection ends climbs down, and the span stays off until somebody switches it on. The lockout doesn't outlast the connection, since an accidental drop mustn't cost the crew the day.
- There's no limit on typing for each address, since the game is for people who trust each other.
- A minute is played with the switches and shares that stand when the clock moves on from it. So a ration that's given at 14:00 counts for that minute, and one that's given and lifted within a minute costs nothing and saves no heat.
- A village that's dark loses all that it wanted, whatever its share. That minute counts as dark and not as rationed, and uses no patience.
- A share is plain digits, with at most one `%` straight after them. A bad name or share is answered before any refusal, as a bad span is.
- A `ration all` that would change no share is refused. For a share under 100 once all twelve villages have had enough, the answer is "No: the island has had enough for today." Otherwise it says that the island is already at that share, and names any villages that are left out.
- The list of villages that are left out is alphabetical, and isn't wrapped. In `whatif all=` it's the last line, indented by two spaces, and includes a village that's also named with 100. A share of 100 leaves nobody out.
- Villages that have had enough in the same minute are announced alphabetically, before that minute's other news.
- `whatif` accepts the share that a village already has, even 100 for one that has had enough. It answers the first bad word, even if that village is named again. If several of the villages have had enough, it names the first in the alphabet.
- `whatif all=` accepts the share that the island already has. It's refused only for a share under 100 once all twelve villages have had enough.
- Looking ahead to 19:00 goes by a ration's minutes left, even if its village is dark and isn't using them up.
- The board's list of rations has as many whole entries on each line as fit in 80 columns, counting the comma or full stop, and its later lines are indented by two spaces. Its list of dark villages is one line, however long.
- The report lists a village that's short by less than a kWh, as "0 kWh short".
- Both generators can supply any load. Only the spans limit what gets through.
- Wear takes up to half of a span's limit, and doesn't change its resistance. Salt, wind over 25 kt and flying debris add wear.
- Debris flies where the wind is over 35 kt, more often in more wind, and a hit adds 15% to 34% of wear.
- A span over its limit heats up, and trips off at 100% heat, which adds 10% of wear. It can be switched on again at once, but is still hot.
- The spans' alarms come alphabetically, with at most one for a span after a minute or an order. OVERLOADED is said in place of GLOWING, and either in place of FASTER.
- At 100% wear a span snaps, and can't be switched on until it's mended to 50%.
- Valleys get 60% of the forecast wind, and ridges get 130%. The forecast is exact.
- The wind at the start of a flight sets how long it takes. Hovering burns more fuel in more wind.
- The radio warns once in a flight, when there are at most 40 L to spare for the way to the Port, and says whether the fuel will last.
- A helicopter that runs dry lands in a field, and gets half a tank 40 minutes later. One that's left hovering with no crew flies home. It's announced after its first minute of flight, and before any fuel warning. If that minute lands it or runs it dry, the radio says only that.
- A worker stays attached after finishing a job. Any helicopter hovering there can pick them up, and they join its crew.
- A worker boards only a helicopter that's on the ground, and changes roles only at the Port. A pilot may take or leave an empty seat at any time.
- Nobody switches, rations, flies or works until a player with a role types `start`. The clock stops while nobody is connected.
- The score is shown rounded down, so a day that reads 95.0% is won.
- At the end of a day everyone returns to the Port, and keeps their role. The next day has fresh damage. A win raises the level, up to 5, and a loss keeps it.
- A name is 1 to 16 ASCII letters or digits, shown in lower case. Any other first line ends the connection. The name "nobody" is always taken.
- The server holds 100 connections. Once 75 are taken, an Internet address that has 50 gets no more.
- A line may have 512 bytes, and after a burst of 40 such lines a player is slowed to 10 a second. A longer line is refused, and so is a command with a tab or another control character.
- A caller who's silent for a minute when asked for a name is disconnected.
- A player is disconnected after an hour without typing, or a minute without reading what's waiting.
- A player who falls 64 KB behind misses those messages, is told so, and keeps their role.
