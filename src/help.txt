Keep the lights on: mend the worn spans before the 19:00 peak overloads them.
A span is named by its ends' initials, so KP joins Kelpie and the Port.

Anyone      board | spans | forecast     the map, each span's state, the wind
            whatif SPAN...               the loads, if those spans were switched
            whatif VILLAGE=PERCENT...    or with those shares; add spans or not
            whatif all=PERCENT           or with one for every village not named
            report                       the score, and who has gone short
            crew                         who is where, and the fuel
            role dispatcher | watcher
            role pilot [HELICOPTER]      Kestrel (the default), Osprey or Petrel
            role worker [HELICOPTER]
            start | say TEXT | help | quit
Dispatcher  off SPAN | on SPAN           its load moves to the other spans
            ration VILLAGE PERCENT       50 to 100, where 100 lifts the ration
            ration all PERCENT           the same, for the whole island at once
Pilot       fly SPAN                     hover there, which burns fuel fast
            fly PLACE                    land there; only the Port has fuel
            hoist                        winch everyone off the span below
Worker      attach | detach              by winch, in winds of up to 30 kt
            mend                         attach, and remove wear
            wash                         attach, and remove salt, which corrodes

A job goes: fly KP, whatif KP, off KP, mend, wash, detach, on KP.
Work is twice as fast with a helicopter overhead. With no dispatcher, any pilot
or worker may switch and ration. With no pilot, workers may fly.
Alone, be a worker.

A rationed village keeps its light, and the rest of its demand counts as unmet.
It puts up with 60 lit minutes of that a day, and then goes back on full power.
Rationing the whole island leaves out any village that has had enough.
For 19:00, whatif and spans count only the rations that will last past then.

A dispatcher or pilot who types nothing for 30 minutes of a running day is away.
Others may then cover as if the seat were empty, or take it with role. Any line,
even a blank one, keeps you from being away, or brings you back.
