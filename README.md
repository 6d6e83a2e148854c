# The Helicopter Line Crew

A cooperative repair game on an island's power lines, played over TCP with any line-by-line client. Salt and storms have worn the spans between twelve villages. You have the afternoon to mend them before the evening peak, but each span that you switch off pushes its load onto the others.

                           *Aldwick*----44%-----*Brindle*----15%-----*Corrie*
                               |                    |                    |
                              31%                  51%                  15%
                               |                    |                    |
      *Dunlin*-----27%------*Eskby*              [TARN]------56%----*Fellside*
          |                    |                    .                    |
         61%                  10%                 crew                  76%
          |                    |                    .                    |
      *Gannet*-----65%----*Highcairn*---18%----*Ironwell*----41%-----*Juniper*
          |                                         |
         69%                                       31%
          |                                         |
       [PORT]------63%-----*Kelpie*-----71%-----*Lantern*

## Running it

    stet build
    tmp/main --listen 127.0.0.1:9000

Each player connects, as with `nc 127.0.0.1 9000`, and gives a name. A shift runs from 14:00 to 22:00, which takes 16 real minutes. `--minute 4s` halves the pace, and `--seed 1` repeats the same days. There are no passwords, so anyone who can reach the port can play. Nothing is saved.

## Playing

- The **dispatcher** tries a switch with `whatif`, and then switches spans `off` and `on`.
- A **pilot** can `fly` one of three helicopters, and `hoist` workers. Hovering doubles the pace of work, but burns fuel, and only the Port has more.
- A **worker** is winched onto a dead span to `mend` it and `wash` its salt off, and has to `detach` before it can come back on. The winch stops in winds over 30 knots, so a storm can strand a worker, with the span locked out.

Everyone has `board`, `spans`, `forecast`, `crew`, `say` and `help`. Meet 95% of the day's demand to win, and the next day is harder. Empty seats are covered, so you can learn alone. Type these in turn, and wait for the radio after `fly` and `mend`:

    role worker
    start
    fly KP
    whatif KP
    off KP
    mend
    detach
    on KP

## What's proved, and what's tested

Proved, for every call that returns:

- No span is ever on with a worker attached, and no order switches on a span that had one. A span that's off, clear and not snapped does accept the switch.
- At every village, the power arriving equals the power used and leaving, to the kW. The generators together put out just what the villages use.
- A village has light exactly when spans that are on connect it to a generator. A span that's off carries nothing.
- There's at most one dispatcher, and one pilot to a helicopter. While they hold the seat, nobody else's order switches a span or moves that helicopter.
- A helicopter is never in the air with an empty tank, and every minute in the air costs fuel.

Only tested:

- That load divides by resistance, which is compared with a slow model to within 3 kW.
- That the board and the radio tell the truth, that a command is read as the right order, and that fair orders are accepted.
- That a worker who leaves, or whose day ends, leaves no lockout behind.
- Heat, wear, wind, flight times and scores, and that one careful player can win the first day.
- Connections: players acting at once, floods, stalled readers and a full server.

Indexes and arithmetic that the compiler doesn't prove safe are checked at run time.

## Where things are

In src/, `island` is the map, and `routes`, `resistance` and `power` work out the flows. `line` is one span with its lockout, `day` and `shift` are a day on the grid, and `helicopter`, `game` and `workers` are the crew. `board` and `chart` draw the views. `command`, `room`, `talk` and `main` are the server.
