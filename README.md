# The Helicopter Line Crew

A cooperative repair game on an island's power lines, played over TCP with any line-by-line client. Salt and storms have worn the spans between twelve villages. You have the afternoon to mend them before the evening peak, but each span that you switch off pushes its load onto the others.

                           *Aldwick*----44%-----*Brindle*----15%-----*Corrie*
                               |                    |                    |
                              31%                  51%                  15%
                               |                    |                    |
      *Dunlin*-----27%------*Eskby*              [TARN]------56%----*Fellside*
          |                    |                    .                    |
         61%                  10%                 crew                  76%
          |                    |                    .                    |
      *Gannet*-----65%----*Highcairn*---18%----*Ironwell*----41%-----*Juniper*
          |                                         |
         69%                                       31%
          |                                         |
       [PORT]------63%-----*Kelpie*-----71%-----*Lantern*

## Running it

    stet build
    tmp/main --listen 127.0.0.1:9000

Each player connects, as with `nc 127.0.0.1 9000`, and gives a name. A shift runs from 14:00 to 22:00, which takes 16 real minutes. `--minute 4s` halves the pace, and `--seed 1` repeats the same days. There are no passwords, so anyone who can reach the port can play. Nothing is saved.

The game is for people who trust each other. There's no limit on typing for each address, so a caller who redials can flood the radio. A caller gets three tries at a name, and the third taken one ends the connection. But someone who redials, or joins under many names, can still fill the server's 100 connections.

## Playing

- The **dispatcher** tries a switch with `whatif`, and then switches spans `off` and `on`. They can also `ration` a village, or the whole island.
- A **pilot** can `fly` one of three helicopters, and `hoist` workers. Hovering doubles the pace of work, but burns fuel, and only the Port has more.
- A **worker** is winched onto a dead span to `mend` it and `wash` its salt off, and has to `detach` before it can come back on. The winch stops in winds over 30 knots, so a storm can strand a worker, with the span locked out.

Everyone has `board`, `spans`, `forecast`, `crew`, `report`, `say` and `help`. Meet 95% of the day's demand to win, and the next day is harder. Empty seats are covered, so you can learn alone. Type these in turn, and wait for the radio after `fly` and `mend`:

    role worker
    start
    fly KP
    whatif KP
    off KP
    mend
    detach
    on KP

A dispatcher or a pilot who types nothing for 30 island minutes is **away**. That's one real minute at the usual pace, and only a running day counts. The radio says so, and the board and `crew` show "(away)". The seat is then covered like an empty one: any pilot or worker may switch and ration, and a helicopter's own workers may `fly` and `hoist`. Another player may also take the seat with `role`, which makes its holder a watcher. Any line, even a blank one, keeps you from being away, or brings you back. What the others did meanwhile stands, and a helicopter doesn't fly home by itself while its pilot is away.

### Overloads

A span that carries more than its limit heats up, and trips off at 100% heat. The radio gives its minutes to the trip, at the present load, when it's first OVERLOADED, and again when it's GLOWING. More load or wear can cut that time short. So whenever a minute or an order leaves it under half of what's left of the last warning, the radio gives a new one:

    [18:47] CF is heating FASTER. At 221% load, it trips in 4 min.

A smaller change isn't announced, so you may have only half the time that you last heard. `spans` always has the present figure.

### Rations and the report

To spare a span without blacking a village out, type `ration kelpie 60`, or `ration k 60%`. Whoever may switch may ration. A share is a whole number from 50 to 100, and 100 lifts the ration. The village keeps its light, and uses that share of what it wants, rounded down to a kW. The rest counts as demand not met. A ration outlasts a blackout, and its giver's leaving or being away.

A village puts up with 60 rationed minutes a day in all, counting those that it begins rationed and lit. Then it goes back on full power, and can't be rationed again that day. Each new day has no rations, and full patience. The map draws a lit, rationed village as `~Kelpie~`, and the board lists each ration with its minutes left.

When there's no time to pick villages, `ration all 80` gives them all that share at once, dark ones too, in place of any that they had. They're then ordinary rations, which can each be changed or lifted, and `ration all 100` lifts them all. `a` and `al` still mean Aldwick. Villages that have had enough stay on full power, and the answer names them, as in "Left out, having had enough: Kelpie, Lantern."

`whatif` takes shares too, with or without spans, as in `whatif KP kelpie=50 lantern=75`. Other rations stand. `all=80` tries what `ration all 80` would do, except that a village that's also named gets its own share. It too names those that are left out. The 19:00 line of `whatif`, and the peak column of `spans`, count a ration only if its minutes left exceed the minutes until 19:00. From 19:00 on, that column counts every ration.

`report` gives the day's score, and then each village that has gone short, worst first, with its dark minutes, its rationed minutes and the kWh that it missed. From the end of a day until the next is started, it shows the day that ended.

## What's proved, and what's tested

These rules are proved, within the limits that follow the list:

- **Lockout.** No span is ever on with a worker attached, and no order switches on a span that had one. Whoever locks a span out is a worker who's still in the game, and is on no other span. A worker who's told to `attach`, `mend` or `wash`, and isn't refused, is on a span.
- **The winch.** Nobody gets onto a span unless a helicopter is hovering there, in a wind of at most 30 kt. In those conditions, and no others, `detach` takes a worker off, and `hoist` takes everyone off the span below that helicopter. Until the day ends, nothing else takes a worker off a span, except their leaving the game.
- **Balance.** At every village, the power arriving equals the power leaving and what it uses in that minute, to the kW. With light, that's its share of what it wants, rounded down. The generators together put out just what the villages use.
- **Light.** A village has light exactly when the spans that are on at that moment connect it to a generator, and the list of dark villages has just the others. A span that's off carries nothing.
- **Seats.** There's at most one dispatcher, and one pilot to a helicopter. Unless they're away, nobody else can put them out of the seat, switch or ration in the dispatcher's place, or fly the pilot's helicopter. A watcher, a dispatcher or a pilot can take any seat that's empty or whose holder is away. That holder is then a watcher.
- **Being away.** A dispatcher or a pilot is away exactly when their count of quiet minutes has reached 30, and nobody else ever is. Each minute of a running day adds one to everyone's count, and no other time does. Joining, and any line of theirs that the game receives, set that player's count to 0. Nothing else changes it, not even a new day. Coming back changes nothing else in the game.
- **The clock, joining and leaving.** Joining and leaving touch no switch, ration or helicopter, and neither start nor end a day. During a day, the clock switches no span on, and a helicopter with a pilot, even one who's away, keeps its course unless it runs dry. When the day ends, the grid is replaced, with nobody on a span and every helicopter at the Port.
- **Orders.** Once the day has started, the dispatcher can switch off any span that's on, and switch on any that's off, clear and not snapped. So can any pilot or worker, exactly when there's no dispatcher or the dispatcher is away. That moves the one switch, and no other order moves any. During the day, a pilot with fuel can always set off for somewhere else, and so can a helicopter's workers, exactly when it has no pilot or the pilot is away. An order that's refused changes nothing.
- **Rations.** No village is rationed below half, or for more than 60 lit minutes in a day. Each minute that it begins rationed and lit counts, no other does, and the 60th ends the ration. A ration is obeyed exactly when its giver may switch, the share is a new one and the village has patience left, and it sets that one share. `ration all` is obeyed exactly when that holds for at least one village, and it sets the share of every village with patience left. Neither moves a switch, or changes who has light. Until the day ends, nothing else changes a share, and nothing gives patience back. The next day has no rations, and full patience.
- **Who's left out.** When the island is rationed, each village either has that share or is on the list of those left out, never both. For a share under 100, the list has just the villages that have had enough. That the radio, the refusal and `whatif` read that list out is only tested.
- **Trying it first.** When `ration all` is obeyed, each span carries just the load that `whatif all=` works out for that share in that minute. This is proved of a copy of `whatif`'s calculation, with no span or village named. That `whatif` itself matches the copy is only tested, and so is its 19:00 line.
- **Warnings.** After each minute of a day and each order that's obeyed, no overloaded span's minutes to its trip are under half of what's left of the last warning that the game has on record for it. That the record is what the radio said, that no FASTER comes sooner than that, and that the minutes themselves are right, are only tested.
- **Fuel.** A helicopter is never in the air with an empty tank, and every minute in the air costs fuel.
- **Winning.** The score counts every minute's demand. What's lost is all that dark villages wanted, and what rations kept from the others. The level rises, as far as 5, exactly when a day ends with at most 5% lost.
- **Going short.** Each minute adds to a village's account just what it wanted and didn't get, and a dark minute if it had no light. The accounts always add up to what the score has lost. A day's accounts are kept as it ended, until the next is started.
- **Staying connected.** The game never decides to hang up on a player because of the clock, or of what somebody else says or does. The connection's time limits aren't covered: if a player's client stops reading for a minute, somebody else's flood can get them disconnected, which frees their seat and lifts their lockout.

The limits of those proofs:

- They're about orders that the game has already understood, and the state that it keeps. They don't cover the network, how a typed line becomes an order, or any text that comes back, such as the board or `report`.
- They take the map, the demand curve, the length of a day and the wind at each span as given.
- They don't say that the program never crashes or hangs.
- What attaching, detaching and hoisting do is proved of each by itself. That `attach`, `mend`, `wash`, `detach` and `hoist` each set off the right one is only tested.

Only tested:

- That load divides by resistance, to within 3 kW. It's checked for all 262,144 ways to set the switches at the evening peak, and against a slow model at other demands.
- That the board, `spans`, `forecast`, `whatif` and `report` tell the truth, including which rations count at 19:00. Their lights and numbers are compared with that model, and with figures worked out by hand.
- The radio's words, including the score that it reads out, WIN or LOSE, the fuel warning, which village has had enough, and who's away or back. So is "(away)" on the board and in `crew`.
- That what the radio says of a helicopter's time and fuel agrees with the board straight afterwards.
- That a command is read as the right order and given in the right player's name, and that fair orders are accepted for starting, the winch (a stand-in's `hoist` too) and the changes of role that "Seats" leaves out, such as a worker's.
- That nobody else may `hoist` for a helicopter's pilot who isn't away.
- Heat, wear, wind, debris, flight times, the demand curve, and that the game can be won: the first day by one careful player, and all five levels by three. That's shown for chosen seeds, and not for every day.
- Connections: players acting at once, floods, stalled readers, silent players, callers who never join and a full server. That includes that a line reaches the game even when its player is behind with the radio.

Checked at run time: that a player who joins has a new name, that one who's winched aboard is in the game, and any index or arithmetic that the compiler doesn't prove safe.

## Where things are

In src/, `island` is the map, and `routes`, `resistance` and `power` work out the flows. `line` is one span with its lockout, `supply` is one village's ration and account, `day` and `shift` are a day on the grid, and `helicopter`, `game`, `workers` and `away` are the crew. `board` and `chart` draw the views. `command`, `room`, `talk` and `main` are the server. Tests are beside their modules, with the slow model in `model.tests`, whole days in `play.tests`, and the radio compared with the views in `radio.tests`. The scripts in test/ try every grid, and fill the built server with players.
