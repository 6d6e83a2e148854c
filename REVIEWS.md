# Reviews

## 2027-01-08, of 19566d9

**No bug found.** All of this was tried on the built server, over TCP:

- 36 days of random play by 14 players at once, on six seeds, with players quitting and joining. A separate model followed the radio, and agreed with about 2,100 boards, 1,000 each of `spans` and `report`, and 1,100 lines of `whatif`, on lights, loads, rations, patience, scores and verdicts. No span came on with a worker attached.
- Odd names and lines: CRLF, lines of 512, 513 and 100,000 bytes, emoji, control characters, text that looks like HTTP, huge and zero-padded shares, repeated words in `whatif`, a line sent in two pieces, a half-closed connection, and lines after `quit`.
- A whole day on a full server, with 80 players who didn't read and 19 who flooded. The dispatcher missed nothing and was always answered within 16 ms, and the 101st caller was turned away.
- The largest and smallest seeds, a 1 ms minute, and bad options.

### For the owner to decide

README.md or NOTES.md allows each of these, but each could hurt a player.

1. **"The island" can mean one village.** On seed 1, the dispatcher rations every village but Corrie to 99% at 14:00, and lets those rations run out. When IT snaps at 18:18, she types `ration all 60`. The radio says "ann rations the island to 60%.", but only Corrie is rationed. KP trips at 18:25, and seven villages are dark by 18:37. `whatif all=60` does show the overload, but under the heading "the island at 60%". Should both say who's left out? This is the open question in NOTES.md.
2. **A stranger's flood can disconnect a player whose client is paused, and so lift their lockout.** A worker on KP stops reading, as a suspended `nc` does. Left alone, he's still attached over two minutes later. If a caller instead redials 500 times and sends 39 long `say` lines each time, which took 0.3 s, he's dropped a minute later, "climbs down from KP", and `on KP` is accepted. Is trust enough, or should typing be limited for each address?
3. **Quitting gets a stranded worker out of a storm.** On seed 1, a worker on KP at 17:56 is refused `detach` in 34 kt, and KP is locked out. He types `quit`, KP is switched on in that same minute, and by 17:57 he's back under the same name, aboard Osprey. So a crew that knows this never has to wait for the wind. Should leaving on purpose cost something?

## 2027-01-08, of c64c3e5

**One small bug, in the radio's words.** This review looked where the last one didn't, again on the built server:

- 22 days of careful or random play by 12 players, on four seeds and at all five levels. A minute-by-minute model agreed on flights, fuel, the winch, heat, wear, salt, alarms, being away, and which orders are refused. It took its formulas and its order of steps from the code, so it shared the bug below.
- README.md's first job on 40 seeds, with no refusal or trip. First days with no orders on 300 seeds were all lost, at 90.3% or less.
- 20,000 callers who joined, gave orders and dropped. None was left in the crew, and the server stayed under 5 MB.
- 30 callers at once sending what isn't slowed: taken names, lines that are too long, and a line with no end. The clock kept going, and the dispatcher was answered within 14 ms.
- A shutdown with a worker attached and lines half typed, a restart on the same port, and names such as GET, quit and KP.
- A real hour at the usual pace. The day took 16 minutes, a silent player was dropped after exactly an hour, and one who sent only blank lines stayed.

### The bug

**A helicopter that flies home by itself is announced with the wrong time and fuel.** On seed 1, ann types `role pilot`, `start` and `fly KP`, and then `role watcher` once it's hovering at 14:02. The radio says:

    [14:03] Kestrel is flying to Port, 2 min away, with 490 L.
    [14:04] Kestrel is on the ground at Port, with 480 L.

At 14:03, the board says "1 min away, with 485 L". The radio should agree with the board in that minute, and the helicopter should land when the radio said, as one with a pilot does. From CF, it was "14 min away" at 14:13, and landed at 14:26. It's out by one minute and 5 L, and costs the crew nothing.

### For the owner to decide

1. **The radio doesn't say when an overload gets worse.** On seed 68, with no orders after `start`, it says "[18:44] CF is OVERLOADED. At 101% load, it trips in 100 min." CF is at 221% by 18:47, but the next word about it is that it has tripped, at 18:49, with no GLOWING. A player's own switch is as quiet. On seed 1 at 14:00, `off KP` and `off GP` give IT 100 minutes, and `off BT` then cuts that to 17 with no word about IT until it glows at 14:10. `spans` is right throughout. Should the radio warn again when the time falls sharply?
2. **Callers who never join can keep everyone out.** 100 callers who each sent the name "nobody" every 30 seconds held every connection for the 90 seconds that I tried. A newcomer was told "The crew is full", though the crew was empty. Callers who are silent do make way. Is trust enough, or should there be a limit on tries at a name?
