# Reviews

## 2027-01-08, of 19566d9

**No bug found.** All of this was tried on the built server, over TCP:

- 36 days of random play by 14 players at once, on six seeds, with players quitting and joining. A separate model followed the radio, and agreed with about 2,100 boards, 1,000 each of `spans` and `report`, and 1,100 lines of `whatif`, on lights, loads, rations, patience, scores and verdicts. No span came on with a worker attached.
- Odd names and lines: CRLF, lines of 512, 513 and 100,000 bytes, emoji, control characters, text that looks like HTTP, huge and zero-padded shares, repeated words in `whatif`, a line sent in two pieces, a half-closed connection, and lines after `quit`.
- A whole day on a full server, with 80 players who didn't read and 19 who flooded. The dispatcher missed nothing and was always answered within 16 ms, and the 101st caller was turned away.
- The largest and smallest seeds, a 1 ms minute, and bad options.

### For the owner to decide

README.md or NOTES.md allows each of these, but each could hurt a player.

1. **"The island" can mean one village.** On seed 1, the dispatcher rations every village but Corrie to 99% at 14:00, and lets those rations run out. When IT snaps at 18:18, she types `ration all 60`. The radio says "ann rations the island to 60%.", but only Corrie is rationed. KP trips at 18:25, and seven villages are dark by 18:37. `whatif all=60` does show the overload, but under the heading "the island at 60%". Should both say who's left out? This is the open question in NOTES.md.
2. **A stranger's flood can disconnect a player whose client is paused, and so lift their lockout.** A worker on KP stops reading, as a suspended `nc` does. Left alone, he's still attached over two minutes later. If a caller instead redials 500 times and sends 39 long `say` lines each time, which took 0.3 s, he's dropped a minute later, "climbs down from KP", and `on KP` is accepted. Is trust enough, or should typing be limited for each address?
3. **Quitting gets a stranded worker out of a storm.** On seed 1, a worker on KP at 17:56 is refused `detach` in 34 kt, and KP is locked out. He types `quit`, KP is switched on in that same minute, and by 17:57 he's back under the same name, aboard Osprey. So a crew that knows this never has to wait for the wind. Should leaving on purpose cost something?
