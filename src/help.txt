Keep the lights on: mend the worn spans before the 19:00 peak overloads them.
A span is named by its ends' initials, so KP joins Kelpie and the Port.

Anyone      board | spans | forecast     the map, each span's state, the wind
            whatif SPAN...               the loads, if those spans were switched
            role dispatcher | watcher
            start | say TEXT | help | quit
Dispatcher  off SPAN | on SPAN           its load moves to the other spans
