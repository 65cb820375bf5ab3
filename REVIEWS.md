# Reviews

## 2027-01-07, at 55f614b
No new bug. This review looked where the one below didn't. The code hasn't changed since, so that review's bug and its five gaps are still open.

### For the owner to decide
NOTES.md names the rule behind each of these. I tried them, and they could cost a user work, but none let a failing rack pass.

1. **A loop over several plans can skip some without a word,** because the editor shares the tool's standard input. Copy harbor.plan to east.plan and west.plan, and at a terminal, with vim as the editor, run:

       ls east.plan west.plan | while read p; do tmp/main $p > $p.out; done

   vim takes `west.plan` as keystrokes and exits with an error. The run reports east.plan's racks, and west.plan is never checked or mentioned. Also, `cat harbor.plan | tmp/main /dev/stdin` gives the right layout, but leaves the terminal with no echo, as vim does whenever its input is a pipe. Should the editor read from the terminal when there is one?
2. **What's typed on a second line for a rack, or under a mistyped name, is kept nowhere.** In harbor.plan's draft, copy A2's line and change the copy's bearing to 330. The warning is `rack A2 has more than one line`, the next draft has the old line, and the saved draft is deleted. Writing `b1` for `B1` does the same. A designer who keeps each old line to compare with would have to work out the whole round again. Should these lines be quoted, as an unreadable one is?
3. **A shortfall stops growing once a wind carries the center into an area,** so it can be far less than the move that's needed:

       separation 50
       wind from 0 speed 60
       crowd lawn -600,0 600,0 600,-800 -600,-800
       rack A at 0,100 caliber 3 bearing 0 angle 0

   A is `260.00 ft short`. Moved 260 ft straight back, to 0,360, it's still `260.00 ft short`, and it passes at 0,620. Should the message say that the figure is only a minimum?

### What was tried
- 1,500 random sessions through the built program, with 4,320 rounds of editing, half with `--tilt`, against a separate model. The drafts had slips, repeated and unknown racks, winds, a byte-order mark and each kind of line end. Every draft's racks and shortfalls, every layout and status, and every list after giving up matched.
- 48,000 distances in a wind against 60-digit arithmetic, with sides from 0 to 18,000,000 ft long and winds almost along them. None was too high, none was 0.01 ft or more too low, and no wind was blamed that didn't bring the fallout nearer.
- vim at a terminal with Ctrl-Z, `bg`, `fg`, `&` and `kill` while stopped, and with the output in `| less`, `| tee`, `$(...)` and `> file 2>&1`.
- SIGINT, SIGTERM, SIGHUP and SIGQUIT in a second round, after the editor had saved, sent to the tool alone and to its group. No correction was lost. Nor was one with SIGHUP ignored, as by `nohup`.
- Closed standard streams, limits on file size and open files, an empty environment, SIGCHLD ignored, odd command lines, an editor that doesn't wait, and 20,000 ignored lines in one draft.
- Names that look alike or are keywords, control characters in comments, numbers with exponents, repeated building names, one area inside another, and the largest separation.
- Size: 500 racks among 3,000 buildings in 8 winds took 0.4 s, or 5 s with `--tilt`. 1,000 racks among 10,000 buildings in 36 winds took 4 s, or 50 s with `--tilt`.

## 2027-01-07, at c1c0ffb
One bug, which takes a large plan. No wrong verdict or angle was found.

### Bug: a signal after the last correction loses the corrections
Make a plan with 36 winds, a crowd area of 5,000 corners and 1,501 racks, of which only X fails:

    awk 'BEGIN { print "separation 50"
      for (i = 0; i < 36; i++) print "wind from", i * 10, "speed 25"
      printf "crowd lawn"
      for (i = 0; i < 5000; i++) printf " %.2f,%.2f", 1000 * cos(i / 795.775), 500 * sin(i / 795.775) - 500
      print "\nrack X at 0,100 caliber 3 bearing 0 angle 0"
      for (i = 0; i < 1500; i++) print "rack R" i, "at 0,900 caliber 3 bearing 0 angle 0" }' > big.plan
    EDITOR='sed -i s/0,100/0,950/' timeout -s INT 2 tmp/main big.plan

The editor opens at once and corrects X. Left alone, the program then says nothing for 15 to 20 s before it prints the layout. The signal comes during that wait.

**The right answer** has `rack X at 0,950 caliber 3 bearing 0 angle 0` on standard error, or in a layout. README.md says that the corrections so far are shown if "SIGINT, SIGTERM or SIGHUP stops the run". NOTES.md excepts only the first check and the tilting, when nothing has been typed, and a closed terminal, SIGKILL or a power cut.

**What it did:** it ended 5 s after the signal, with `stopped: the grace period after a signal ran out` and a line about cores. It printed no layout and no rack, and the draft was gone, so the correction was nowhere. SIGTERM and SIGHUP do the same. With 16 winds, 2,000 corners and 1,000 racks the wait is under 2 s, and one SIGINT loses nothing. But two, 0.3 s apart, lose the correction with no message at all.

### For the owner to decide
README.md or NOTES.md names each of these gaps. I tried them, and they could hurt a user.

1. **`--tilt` can aim a rack into the audience, and the warning doesn't always print.** This plan fails without `--tilt`. With it, A is tilted to 20 degrees, its fallout lands 260 ft behind the line, and the exit code is 0:

       separation 50
       spectators lawn -600,0 600,0
       rack A at 0,-50 caliber 3 bearing 180 angle 0

   The report does warn that there's no crowd area. But add an unrelated one, `crowd vip 2000,0 2100,0 2100,100`, and it says "Every rack passes" with no warning, although README.md's advice to "give a `crowd`" has been followed. Or add a rack that no angle mends, and standard error lists A as "Corrected and passing", again with no warning. Should `--tilt` be allowed against a line whose crowd side is unknown?
2. **Closing the terminal loses the earlier rounds' corrections,** since they're only shown on standard error. Should they be kept in a file?
3. **`mortars show.plan > show.plan` empties the plan.** The shell does that, but there's no other way to save a layout, so it's a likely slip.
4. **The caliber figures and the wind's drift are assumed,** and a printed report doesn't say so. src/calibers.stet says that NOTES.md asks for them to be confirmed, but NOTES.md has no open question.
5. **An editor script that spoils the draft's comments never ends,** as with `EDITOR='sed -i "s/#/;/g"'` on harbor.plan. Each draft quotes the lines that were ignored in the last, so no two are the same. I stopped it after 5 s.

Also, a plan with no racks, such as one cut short before them, gets "Every rack passes" and exit code 0.

### What was tried
- About 27,000 random plans of 8 racks, half with `--tilt`, against a separate model in exact fractions. That compared verdicts, angles, shortfalls, blamed winds and every column of the report, near the origin and at the edge of the plan. The differences that I looked at were all 0.01 ft on the safe side, within NOTES.md's rounding. In the 14,000 plans with no wind from 30, 60, 120 degrees and the like, there was just one.
- Odd numbers and names, a comment in the middle of a line, a plan that's cut short, doubled, not UTF-8, reached through a link or replaced during the edit, and the program piped into itself.
- vim and ed at a terminal, with Ctrl-C and a hang-up. Editors that fail, delete or empty the draft, change its encoding, repeat a rack or paste in the whole plan. Odd values of TMPDIR, EDITOR and VISUAL, and six runs at once.
- Signals during the tilting, the edit and a blocked write.
- Size: 200,000 racks, or an outline with 20,000 long, close sides, took 1 s. The slowest `--tilt` took 31 s, for 200 racks that no angle mends, in 36 winds and against 5,000 corners.
