# Reviews

## 2027-01-07, of b2b7b6c
**No bug was found.** The gaps below are ones that README.md or NOTES.md already name.

### For the owner to decide, worst first
1. **A sauce that can be won is refused, as low as 67.** `--sauce 67 147` and `--sauce 68 147` exit
   with 2: "no way was found to set 67 oil and escape with the yolk that you have". Yet
   `--sauce 69 147` is served, and the hints for `--sauce 66 147` escape with 68 oil in walls. So
   both can be won, and it isn't for want of yolk. NOTES.md allows this, but the ticket offers 10 to
   120. Should a bowl that takes N always take less?
2. **The top of that range is mostly refused.** Of bowls 0 to 199, none refused 65 or 70, two
   refused 75 and nine refused 85. Bowl 62 refused every N from 73 to 79. With no seed it's a matter
   of luck: `--sauce 105` exited with 2 in five runs of six. `--help` and the error for 121 still
   offer 120, though 118 to 120 can never be used. See the open question in NOTES.md.
3. **At a large sauce, a hint can be silent for 20 seconds,** where README.md says "a few". Resume
   this FILE and type `hint`. It says to undo 181 after 20 s, and takes as long if asked again. Of
   40 lost games at 98 and 101, run four at a time, 15 took over 10 s.

       bowl 24 sauce 101
       a.adawwddd.wsaaasaaasadwwwaaaadddd.ssdsdsd..wwwawss.aaaasaddw..wwaaaawwsaa.sa.aasdddd.ssaddsdaw.dw.wwdssa..ddwaa.asasaa.addwaswdd.waasadaw...aad....dddwwaaa....ssw...dws.asaw.........

4. **Coming back can lose the way out that the hints were giving.** In `--save g 23`, type `s`, and
   follow eleven hints (`w.dwwawssd.`). The next says "try [w]. I know a way out in 82 turns".
   Quit and resume, and it says "no way out from here, but can if you undo 3", of a game that can
   still be won.
5. **A hopeless pocket of two cells isn't warned of.** In bowl 3, after `assasaada.dda.w`, one move
   to a line, you're walled in beside the spoon at 7/60. Only `hint` says that anything is wrong.

### What was tried
- Odd forms of `--sauce`, both ends of its range, and the largest N that each of 13 bowls takes.
- 300 random games at sauces from 10 to 70, mixing lines of moves, lemon, `undo`, `again`, hints and
  resuming. Each matched its saved moves played afresh, the gauge matched the oil that was coated,
  and the hints won after the `undo` that they named.
- 40 random games at 60, against the program from before `--sauce`. What was printed, saved and
  resumed was the same.
- A FILE that's cut short, empty, doubled, in a near form, of another seed or sauce, a link, a
  folder or a device. Also two runs on one FILE, a kill, and piping the program into itself. No
  refused FILE was changed. A folder is refused as "a pipe, a socket or a device".
