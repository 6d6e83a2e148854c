Keep the lights on: mend the worn spans before the 19:00 peak overloads them.
A span is named by its ends' initials, so KP joins Kelpie and the Port.

Anyone      board | spans | forecast     the map, each span's state, the wind
            whatif SPAN...               the loads, if those spans were switched
            crew                         who is where, and the fuel
            role dispatcher | watcher
            role pilot [HELICOPTER]      Kestrel (the default), Osprey or Petrel
            start | say TEXT | help | quit
Dispatcher  off SPAN | on SPAN           its load moves to the other spans
Pilot       fly SPAN                     hover there, which burns fuel fast
            fly PLACE                    land there; only the Port has fuel
