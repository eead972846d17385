# Reviews

## 2027-01-06, at 66667fa
**No bug was found.**

### What was tried
- 4,000 generated tables and logs, against a model written for this review. They declared by lines
  and by name, and had names such as `in`, `dissolving`, `#12`, `72` and `1,2`, or with accents and
  invisible characters. The rejected lines, remaining layers and safe solvents all agreed.
- About 6,000 requests to `--remove`. A plan was given just when a search of every order of washes
  found one, and each of the 670 plans, added to its log, took off just the asked layers.
- About 1,000 sound logs that declare by lines. Their reports and advice were the same, byte for
  byte, as those of the build from before layers could be declared by name.
- By hand: odd words after `dissolving`, odd comments and line endings, UTF-16, a log or a table
  joined to itself or cut short, a plan added to its log through a link, the report fed back in,
  wrong arguments, and closed input and output.
- Size: 300,000 steps took 0.6 s, or 1 s with accented names, and a line of 40 MB took 0.4 s. It was
  slow only on input that no lab would have: 9 s for 30,000 layers on one joint, and 31 s for a plan
  of 300 washes on a joint of 1,000 layers, with 1,000 solvents in the table.

### For the owner to decide
These gaps follow from rules in README.md or NOTES.md, so they aren't bugs, but each could hurt a
user. All use examples/table.txt, and the first three exit with 0 and no warning.

1. **Advice trusts a log that has a mistyped joint.** That log's own answer was settled when
   `register` was added, but advice came later. Here `--remove 1` prints
   `H jaw wash with acetone dissolving 1`. With `jwa` spelled right, there's no plan, since the table
   has a `?` for acetone and shellac. Should advice warn when the log has no `register`?

       H jaw apply "Paraloid B-72"
       H jwa apply shellac

2. **A last line that's cut short can hide a dissolved layer.** After `H jaw apply "Paraloid B-72"`,
   the step `H jaw apply shellac in ethanol` is rejected. Cut off after `shellac`, it's accepted, and
   the report shows both layers. That too was settled before there was advice. Should advice warn
   when the log doesn't end with a line break?
3. **A `#` that means "number" starts a comment if a space follows it.** After `H jaw apply shellac`,
   the step `H jaw apply epoxy # 2 in ethanol` loses its solvent and is accepted, so the shellac stays
   in the report. `# 12 jaw wash with ethanol`, for specimen 12, is passed over, even in a log that
   registers its joints. Should a comment that reads as a step, or as the end of one, get a warning?
4. **A name can't declare two coats of one resin.** This is the open question in NOTES.md. After
   `H jaw apply shellac` twice, `H jaw wash with ethanol dissolving shellac` is rejected, with a clear
   error. That's safe, but such a log has to go back to line numbers, which a new comment can shift.
