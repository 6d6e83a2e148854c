# The Helicopter Line Crew

A cooperative repair game on an island's power lines, played over TCP with any line-by-line client. Salt and storms have worn the spans between twelve villages. You have the afternoon to mend them before the evening peak, but each span that you switch off pushes its load onto the others.

                           *Aldwick*----44%-----*Brindle*----15%-----*Corrie*
                               |                    |                    |
                              31%                  51%                  15%
                               |                    |                    |
      *Dunlin*-----27%------*Eskby*              [TARN]------56%----*Fellside*
          |                    |                    .                    |
         61%                  10%                 crew                  76%
          |                    |                    .                    |
      *Gannet*-----65%----*Highcairn*---18%----*Ironwell*----41%-----*Juniper*
          |                                         |
         69%                                       31%
          |                                         |
       [PORT]------63%-----*Kelpie*-----71%-----*Lantern*

## Running it

    stet build
    tmp/main --listen 127.0.0.1:9000 --seed 1

Each player connects from a terminal of their own, as with `nc 127.0.0.1 9000`, and gives a name. A shift runs from 14:00 to 22:00, which takes 16 real minutes, and `--minute 4s` halves the pace. A seed repeats the same days, so leave it out to get new ones. There are no passwords, so anyone who can reach the port can play. Nothing is saved.

The game is for people who trust each other. There's no limit on typing for each address, so a caller who redials can flood the radio. A caller gets three tries at a name, and the third taken one ends the connection. But someone who redials, or joins under many names, can still fill the server's 100 connections.

## A first job

A worker may fly and switch while those seats are empty, so you can learn alone. This job mends KP, the span between Kelpie and the Port. Start a fresh server with `--seed 1`, connect, and give the name `ann`. Then type what follows each `>`, and wait for its last answer before you go on. The flight takes 4 real seconds, and the mending about 30.

    > role worker
    [--:--] ann is now a worker aboard Kestrel.
    > start
    [14:00] ann starts day 1. Meet 95% of the demand until 22:00.
    > fly KP
    [14:00] Kestrel is flying to KP, 2 min away, with 500 L.
    [14:02] Kestrel is hovering at KP in 14 kt, with 490 L.
    > whatif KP
    With KP off, at the present wear:
      14:02  no overload, busiest IL 100%
      19:00  OVERLOADED IL 223%, IT 163%
    > off KP
    [14:02] ann switches KP OFF.
    > mend
    [14:02] ann is attached to KP and mending. Wear 60%, salt 75%.
    [14:15] IL is OVERLOADED. At 101% load, it trips in 100 min.
    [14:18] ann has finished mending KP.
    > detach
    [14:18] ann is winched aboard Kestrel.
    [14:18] KP is clear of workers, and still off.
    > on KP
    [14:18] ann switches KP ON.
    [14:18] IL is cooling.

IL is overloaded because it has taken on KP's load, but you finish long before it would trip. The clock runs while you type, so your times and figures may differ a little. Kestrel can hover for about two real minutes, so type `fly Port` afterwards to refuel.

## Playing

- The **dispatcher** tries a switch with `whatif`, and then switches spans `off` and `on`. They can also `ration` a village, or the whole island.
- A **pilot** can `fly` one of three helicopters, and `hoist` workers. Hovering doubles the pace of work, but burns fuel, and only the Port has more.
- A **worker** is winched onto a dead span to `mend` it and `wash` its salt off, and has to `detach` before it can come back on. The winch stops in winds over 30 knots, so a storm can strand a worker, with the span locked out.

Everyone has `board`, `spans`, `forecast`, `crew`, `report`, `say` and `help`. Meet 95% of the day's demand to win, and the next day is harder.

### Empty seats, and being away

An empty seat is covered. With no dispatcher, any pilot or worker may switch and ration. With no pilot, a helicopter's own workers may `fly` and `hoist`.

A dispatcher or a pilot who types nothing for 30 island minutes is **away**. That's one real minute at the usual pace, and only a running day counts. The radio says so, and the board and `crew` show "(away)". The seat is then covered like an empty one. Another player may also take the seat with `role`, which makes its holder a watcher. Any line, even a blank one, keeps you from being away, or brings you back. What the others did meanwhile stands, and a helicopter doesn't fly home by itself while its pilot is away.

### Overloads

A span that carries more than its limit heats up, and trips off at 100% heat. The radio gives its minutes to the trip, at the present load, when it's first OVERLOADED, and again when it's GLOWING. More load or wear can cut that time short. So whenever a minute or an order leaves it under half of what's left of the last warning, the radio gives a new one:

    [18:47] CF is heating FASTER. At 221% load, it trips in 4 min.

A smaller change isn't announced, so you may have only half the time that you last heard. `spans` always has the present figure.

### Rations and the report

To spare a span without blacking a village out, type `ration kelpie 60`, or `ration k 60%`. Whoever may switch may ration. A share is a whole number from 50 to 100, and 100 lifts the ration. The village keeps its light, and uses that share of what it wants, rounded down to a kW. The rest counts as demand not met. A ration outlasts a blackout, and its giver's leaving or being away.

A village puts up with 60 rationed minutes a day in all, counting those that it begins rationed and lit. Then it goes back on full power, and can't be rationed again that day. Each new day has no rations, and full patience. The map draws a lit, rationed village as `~Kelpie~`, and the board lists each ration with its minutes left.

When there's no time to pick villages, `ration all 80` gives them all that share at once, dark ones too, in place of any that they had. They're then ordinary rations, which can each be changed or lifted, and `ration all 100` lifts them all. `a` and `al` still mean Aldwick. Villages that have had enough stay on full power, and the answer names them, as in "Left out, having had enough: Kelpie, Lantern."

`whatif` takes shares too, with or without spans, as in `whatif KP kelpie=50 lantern=75`. Other rations stand. `all=80` tries what `ration all 80` would do, except that a village that's also named gets its own share. It too names those that are left out. The 19:00 line of `whatif`, and the peak column of `spans`, count a ration only if its minutes left exceed the minutes until 19:00. From 19:00 on, that column counts every ration.

`report` gives the day's score, and then each village that has gone short, worst first, with its dark minutes, its rationed minutes and the kWh that it missed. From the end of a day until the next is started, it shows the day that ended.

## What's proved, and what's only tested

The brief's three rules are proved:

1. At every village, the power arriving matches the power used and leaving, to the kW. The generators put out just what the villages use.
2. A village is dark exactly when no path of live spans connects it to a generator.
3. A span can't be switched on while a worker is attached, and is never on with one.

So are these:

- During a day, workers get on and off a span only under a hovering helicopter in at most 30 knots, unless they leave the game.
- Nobody takes a seat, or switches, rations or flies in its holder's place, until the holder has been quiet for 30 minutes. From then on, the crew can.
- A fair order to switch, ration or fly is obeyed, and a refused order changes nothing.
- During a day, the clock, joining and leaving never switch a span on, or redirect a helicopter that has a pilot. No helicopter flies on an empty tank.
- No village is rationed below half, or for more than 60 lit minutes a day. `ration all` gives each village the share or lists it as left out, never both.
- An overloaded span always has at least half the time that's left of its last recorded warning.
- Every kW that a village misses counts once in the score, and once in its own account. The level rises, as far as 5, exactly when a day meets at least 95% of its demand.
- The game never decides to hang up on you for what somebody else does. But if your client stops reading for a minute, their flood can time your connection out, which frees your seat and lifts your lockout.

The proofs are about orders that the game has already understood, and the state that it keeps. They take the map, the demand, the length of a day and the wind as given, and don't say that the program never crashes or hangs. Some indexes, arithmetic and assumptions, such as that a new player's name is free, are checked as it runs.

The rest is only tested:

- Tests cover the network, how a line becomes an order, and all the text that comes back. That includes whether the radio really gives the recorded warnings, and names those left out.
- Load divides by resistance to within 3 kW, in all 262,144 ways to set the switches at the peak, and against a slow model at other demands.
- `whatif` foretells the right loads. For `whatif all=` alone, in the present minute, a copy of its calculation is proved to.
- Attaching, detaching and hoisting are each proved by themselves. That each command sets off the right one is tested, and so is who may hoist, start the day or change roles, apart from the rule for seats above.
- Tests cover heat, wear, wind, debris, the minutes to a trip and flight times. On chosen seeds, one careful player wins the first day, and three win all five levels.

`stet prove --thorough` checks the proofs, and `stet test --thorough --scripts` runs the tests.

## Where things are

SPEC.md is the brief, and NOTES.md has the rules that this page leaves out. The code is in src/:

| Subject | Files |
|-|-|
| The map and its flows | `island`, `routes`, `resistance`, `power` |
| A day on the grid | `day`, `shift`, `alarms`, with `line` for one span and `supply` for one village |
| The crew's rules | `game`, and its parts `orders`, `seats`, `away`, `switches`, `rations`, `fleet`, `workers` and `clock` |
| What players read | `board`, `chart`, `what_if`, `refusal`, `left_out`, help.txt |
| The server | `command`, `room`, `talk`, `main` |

Each subject's tests are beside its code, and `main.tests` has connections and races. `play.tests` plays whole days, and `radio.tests` compares the radio with the views. AGENTS.md lists the helpers that tests share. The scripts in test/ try every grid, and fill the built server with players.
