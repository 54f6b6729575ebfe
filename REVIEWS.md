# Reviews

## 2027-01-07, of b2b7b6c
**No bug was found.** The gaps below are ones that README.md or NOTES.md already name.

### For the owner to decide, worst first
1. **A sauce that can be won is refused, as low as 67.** `--sauce 67 147` and `--sauce 68 147` exit
   with 2: "no way was found to set 67 oil and escape with the yolk that you have". Yet
   `--sauce 69 147` is served, and the hints for `--sauce 66 147` escape with 68 oil in walls. So
   both can be won, and it isn't for want of yolk. NOTES.md allows this, but the ticket offers 10 to
   120. Should a bowl that takes N always take less?
2. **The top of that range is mostly refused.** Of bowls 0 to 199, none refused 65 or 70, two
   refused 75 and nine refused 85. Bowl 62 refused every N from 73 to 79. With no seed it's a matter
   of luck: `--sauce 105` exited with 2 in five runs of six. `--help` and the error for 121 still
   offer 120, though 118 to 120 can never be used. See the open question in NOTES.md.
3. **At a large sauce, a hint can be silent for 20 seconds,** where README.md says "a few". Resume
   this FILE and type `hint`. It says to undo 181 after 20 s, and takes as long if asked again. Of
   40 lost games at 98 and 101, run four at a time, 15 took over 10 s.

       bowl 24 sauce 101
       a.adawwddd.wsaaasaaasadwwwaaaadddd.ssdsdsd..wwwawss.aaaasaddw..wwaaaawwsaa.sa.aasdddd.ssaddsdaw.dw.wwdssa..ddwaa.asasaa.addwaswdd.waasadaw...aad....dddwwaaa....ssw...dws.asaw.........

4. **Coming back can lose the way out that the hints were giving.** In `--save g 23`, type `s`, and
   follow eleven hints (`w.dwwawssd.`). The next says "try [w]. I know a way out in 82 turns".
   Quit and resume, and it says "no way out from here, but can if you undo 3", of a game that can
   still be won.
5. **A hopeless pocket of two cells isn't warned of.** In bowl 3, after `assasaada.dda.w`, one move
   to a line, you're walled in beside the spoon at 7/60. Only `hint` says that anything is wrong.

### What was tried
- Odd forms of `--sauce`, both ends of its range, and the largest N that each of 13 bowls takes.
- 300 random games at sauces from 10 to 70, mixing lines of moves, lemon, `undo`, `again`, hints and
  resuming. Each matched its saved moves played afresh, the gauge matched the oil that was coated,
  and the hints won after the `undo` that they named.
- 40 random games at 60, against the program from before `--sauce`. What was printed, saved and
  resumed was the same.
- A FILE that's cut short, empty, doubled, in a near form, of another seed or sauce, a link, a
  folder or a device. Also two runs on one FILE, a kill, and piping the program into itself. No
  refused FILE was changed. A folder is refused as "a pipe, a socket or a device".

## 2027-01-07, a second review, of e6be286
**No bug was found.** This one looked where the first didn't: at play and what the screen says of
it, typed lines, the terminal and FILE's name. The first review's five questions still stand.

### For the owner to decide, worst first
README.md or NOTES.md allows each of these, but the game itself doesn't tell the player.

1. **A hint can see "no way out" after one harmless move.** In bowl 3, type `d` and then `hint`. With
   one creature in the bowl and all 40 yolk, it says to undo 1. Yet after any of `w`, `a`, `s`, `d`
   or `.` the hints win. Of the six first moves in each of bowls 0 to 99, 39 of 600 got that answer
   at 60. At `--sauce 85`, 243 of 576 did.
2. **A hint can see "no way out" five moves from the spoon,** since it never thinks of lemon. Resume
   this FILE and type `hint`. It says to undo 1, but `l`, `s`, `a`, `a` and `a` escape.

       bowl 2460 sauce 10
       wss.dasa.d.asd.aaa.daawasw..wwadaawadw.w

3. **Walling all the oil out can lose the game, with no move to save it.** The pour is then aimed at
   other oil, which neither `help` nor README.md says. Resume this FILE. The sauce is set and the
   spoon is two steps away, but M4 is announced on T6, and every move breaks the sauce.

       bowl 12240455195060969675 sauce 10
       ws.wsa..wawdsd.aswdddaaddswaaas.d..ada..dsssw..sw.ads

### What was tried
- A separate model of the rules, which saw only the screen, through 1,100 games and 480,000 screens
  with lemon, lines of moves, `undo` and resuming. Each species' steps, cuts, merges, the kind of
  cell that a pour picks, the map, the gauges, the events, the warnings and all four endings matched.
  100 of the games used the program from `stet release`.
- 3,000 random seeds, half at 60 and half below. Each got its own bowl within a second, and the hints
  won it. After 200 of the model's games, a hint took a second at most, and following it won.
- `--sauce 101` in eight bowls, on one core and on four, with the same output.
- Lines with CR LF, a byte-order mark, tabs, a NUL, bad UTF-8, arrow keys, no last newline or ten
  million characters. Also odd forms of `undo` and of SEED, and options that are repeated.
- In a terminal: Ctrl-C, Ctrl-D, suspending, a resize and a hang-up. Also closed input or output.
  FILE always had the moves that were shown.
- A FILE whose name is 255 bytes, isn't UTF-8, ends in `/` or goes through `..` or a broken link. Also
  one of 2 GB, one that can't grow, and one that's removed, or whose folder moves, during a game.
