# Reviews

## 2027-01-06, at 66667fa
**No bug was found.**

### What was tried
- 4,000 generated tables and logs, against a model written for this review. They declared by lines
  and by name, and had names such as `in`, `dissolving`, `#12`, `72` and `1,2`, or with accents and
  invisible characters. The rejected lines, remaining layers and safe solvents all agreed.
- About 6,000 requests to `--remove`. A plan was given just when a search of every order of washes
  found one, and each of the 670 plans, added to its log, took off just the asked layers.
- About 1,000 sound logs that declare by lines. Their reports and advice were the same, byte for
  byte, as those of the build from before layers could be declared by name.
- By hand: odd words after `dissolving`, odd comments and line endings, UTF-16, a log or a table
  joined to itself or cut short, a plan added to its log through a link, the report fed back in,
  wrong arguments, and closed input and output.
- Size: 300,000 steps took 0.6 s, or 1 s with accented names, and a line of 40 MB took 0.4 s. It was
  slow only on input that no lab would have: 9 s for 30,000 layers on one joint, and 31 s for a plan
  of 300 washes on a joint of 1,000 layers, with 1,000 solvents in the table.

### For the owner to decide
These gaps follow from rules in README.md or NOTES.md, so they aren't bugs, but each could hurt a
user. All use examples/table.txt, and the first three exit with 0 and no warning.

1. **Advice trusts a log that has a mistyped joint.** That log's own answer was settled when
   `register` was added, but advice came later. Here `--remove 1` prints
   `H jaw wash with acetone dissolving 1`. With `jwa` spelled right, there's no plan, since the table
   has a `?` for acetone and shellac. Should advice warn when the log has no `register`?

       H jaw apply "Paraloid B-72"
       H jwa apply shellac

2. **A last line that's cut short can hide a dissolved layer.** After `H jaw apply "Paraloid B-72"`,
   the step `H jaw apply shellac in ethanol` is rejected. Cut off after `shellac`, it's accepted, and
   the report shows both layers. That too was settled before there was advice. Should advice warn
   when the log doesn't end with a line break?
3. **A `#` that means "number" starts a comment if a space follows it.** After `H jaw apply shellac`,
   the step `H jaw apply epoxy # 2 in ethanol` loses its solvent and is accepted, so the shellac stays
   in the report. `# 12 jaw wash with ethanol`, for specimen 12, is passed over, even in a log that
   registers its joints. Should a comment that reads as a step, or as the end of one, get a warning?
4. **A name can't declare two coats of one resin.** This is the open question in NOTES.md. After
   `H jaw apply shellac` twice, `H jaw wash with ethanol dissolving shellac` is rejected, with a clear
   error. That's safe, but such a log has to go back to line numbers, which a new comment can shift.

## 2027-01-06, at 4f2d5f0
**One small bug was found.** This review looked where the one above didn't.

### Bug: some apostrophes make a new joint, so a wash strips a layer with no error
With examples/table.txt, and the fullwidth apostrophe U+FF07 in the second line:

    H Meckel's apply shellac
    H Meckel＇s wash with ethanol

**The right answer** is to reject line 2, since ethanol would dissolve the shellac from line 1, and to
exit with 1. NOTES.md says that names ignore "which kind of dash or apostrophe is used". The program
gives that answer for `Meckel’s`, and for the fullwidth hyphen in `rib－3` after `rib-3`.

**The program** prints no error, exits with 0, and reports the shellac as still there:

    Specimen H
      Meckel's: current consolidant shellac
        line 1: shellac
      Meckel＇s: no consolidant

    2 steps accepted, 0 rejected, 0 malformed

It also accepts `H Meckel＇s register` after `H Meckel's register`, against rule 9. The Armenian
apostrophe U+055A makes a new joint too. So do `´` and `` ` ``, which people often type for an
apostrophe, though the rule may not mean those. The harm is limited: these characters are rare, and a
log that registers its joints rejects the wash, as being on a joint that isn't registered.

### What else was tried
- 163,000 joint names, registered in one log: nearly every character of Unicode 14, and letters with
  one or two accents in either order. No two were kept apart that differ only in capitals or in how an
  accent is encoded.
- 20,000 runs with bytes of the log or the table damaged. None panicked, the exit code was 0 just when
  there was no error, and each plain report's counts agreed with its errors.
- A log with CR LF and accents, at 1,232 offsets around the edges of the read buffer, and sent a byte
  at a time down a pipe. Also a terminal, a named pipe, non-blocking pipes, odd file names, a limit on
  the output's size, and a standard error that's full or whose reader quits.
- A log that's shortened, replaced, added to or deleted while it's read. Each run gave the report for
  the log as it was opened, or stopped with 2. Errors that are sent to the end of the log itself
  aren't read back, and a plan that's added twice is rejected the second time.
- Size: 300,000 joints on one specimen, 300,000 new coats declared by name, and 100,000 steps with a
  table of 2,000 resins and 200 solvents each took under 1 s. 300,000 rejected steps took 1.6 s.

### For the owner to decide
The four gaps above are still open. These two also follow from the rules, and exit with 0 and no warning.

5. **A solvent with a comma in its name can make `--safe` seem to list a harmful one.** With this table,
   the log `H jaw apply shellac` gets `safe solvents: ethanol, 10% in water`. That's one solvent, but
   it reads as two, and ethanol dissolves the shellac. Should the list quote such a name?

       resin    ethanol  "ethanol, 10% in water"
       shellac  yes      no

6. **A step that's added after a last comment with no line break is lost.** Say that a log ends with
   `H jaw apply epoxy  # end of Monday`, and `cat` or `>>` adds `H jaw apply shellac`. That step
   becomes part of the comment, even in a log that registers its joints. So the report has no shellac,
   and `--safe` lists ethanol with examples/table.txt. A warning for a comment that ends in a step, as
   asked in gap 3, would cover this too.
