# adhesive-log

Checks a fossil preparation log. It reports the layers of resin on each joint, and rejects any step
whose solvent would dissolve an earlier layer that the step doesn't declare.

    stet build
    tmp/main examples/table.txt examples/prep.txt

The arguments are `TABLE [LOG]`, and without LOG it reads standard input. The example has one bad
step, so it prints an error on standard error, and then the report on standard output:

    examples/prep.txt:5: rejected: H-204, left femur: acetone would dissolve the Paraloid B-72 from line 3, which isn't declared
    Specimen H-204
      left femur: current consolidant epoxy
        line 4: epoxy
        line 3: Paraloid B-72 in acetone
      rib-3: current consolidant Butvar B-98
        line 8: Butvar B-98 in ethanol

    6 steps accepted, 1 rejected, 0 malformed

It exits with 0 if every step was accepted, with 1 if any was rejected or malformed, and with 2 if
the arguments or the table are wrong, or a file can't be read or the report written. If the report's
reader quits early, as `head` does, it ends quietly with 141.

## The log
Each line is one step:

    SPECIMEN JOINT register
    SPECIMEN JOINT apply RESIN [in SOLVENT] [dissolving LINE, ...]
    SPECIMEN JOINT wash with SOLVENT [dissolving LINE, ...]

A layer is declared by the number of the line that applied it, so inserting a line means renumbering
the declarations that point below it. This is examples/prep.txt. Adding `dissolving 3` after
`acetone` on line 5 makes that step valid.

    # Hadrosaur, field jacket 12
    H-204 "left femur" register
    H-204 "left femur" apply "Paraloid B-72" in acetone
    H-204 "left femur" apply epoxy
    H-204 "left femur" wash with acetone  # forgets what's under the epoxy
    H-204 rib-3 register
    H-204 rib-3 apply shellac in ethanol
    H-204 rib-3 apply "Butvar B-98" in ethanol dissolving 7

An `apply` or a `wash` is accepted if its substances are in the table, it declares only layers that
are on its joint, and the table says that its solvent dissolves those and none of the joint's others.
Once the log has registered any joint, the step's own joint also has to exist. A `register` is
accepted if its joint doesn't exist yet. A joint exists from its first accepted step.

A log needn't end with a line break, so a last line that was cut short may still be read as a step.
One that's cut off after `apply shellac` has lost its solvent, and gets no warning.

## Registering joints
Register each joint before you work on it. From the first accepted `register` to the end of the log,
on every specimen, a mistyped name is then refused. So is registering a name that's taken, such as
the tooth `m1` after `M1`, since capitals don't tell names apart:

    log.txt:3: rejected: H-1, jwa: this joint isn't registered
    log.txt:4: rejected: H-1, m1: this joint already exists, as M1 from line 1

You can start at the end of an old log, with its next new joint, and renumber nothing. The joints
that it already has stay usable, with their layers. Registering one of those is rejected, and doesn't
start the checking.

There are two limits:
- Nothing is checked this way before the first `register`. There, a misspelled specimen or joint is
  taken for a new one with no layers, so its step isn't checked against the real ones. Look in the
  report for a joint that you don't expect.
- A slip that spells another real joint, such as `rib-2` for `rib-3`, can't be caught. If
  registering `m1` was refused, later steps on `m1` still go to `M1`, so give it another name.

## The table
The heading is the word `resin` and then the solvents. Each row says whether each solvent dissolves
one resin: `yes`, `no`, or `?` if nobody knows. A step that depends on a `?` is rejected.

    resin            acetone  ethanol  water
    "Paraloid B-72"  yes      yes      no
    shellac          ?        yes      no

In both files, a name with spaces goes in straight double quotes, capitals don't matter, and a `#`
with a space after it starts a comment. NOTES.md has the finer points.

## What's proved
The proofs start from a line's words, and from the form in which names are compared. They end at the
text that's printed and the exit code. They cover the runs that finish, for any table and any log.

**Reading**
- A line of the log is passed over only if it has nothing visible, or nothing before a `#`. Any
  other line is reported as malformed, or is read as the step that its words spell out. No word is
  dropped, and no declaration is made up.
- If a table is accepted, every line with words is its heading or one of its rows, and every answer
  is the one written in that resin's row and that solvent's column.

**Steps**
- A well-formed step is accepted exactly when it meets the rules above, and otherwise gets an error.
  A missing substance or an unanswered pair never counts as safe.
- No line removes a layer, unless it's a step on that joint which declares the layer and dissolves it.
- Each undeclared layer that would dissolve, at any depth, gets an error that names the layer's line.
- An accepted step removes the layers that it dissolves, keeps the others in order, adds its own
  resin, if any, on top under its own line's number, and changes no other joint. Its joint then exists.
- Once a `register` has been accepted, and not before, only a `register` can make a new joint.
- Registering leaves the layers of every joint as they were, and is refused if the joint exists.
- A line that gets an error is counted as rejected or malformed, and changes no joint.
- No two layers share a line number, and on each joint the numbers rise from the bottom to the top.

**Output**
- Each error is printed after the number of the line that caused it. If standard error can't be
  written, the errors are lost, and only the report's counts and the exit code show them.
- The report that's printed has every joint under its specimen, with all of its remaining layers,
  newest first. The current consolidant is the layer with the highest line number.
- Once the report has been printed, the exit code is 1 if any error was, and otherwise 0. A run
  that stops at a bad table, a file that it can't read or a report that it can't write exits with 2,
  apart from the 141 above.

## What's only tested
- **Whether two spellings are the same name.** The proofs would still hold if one joint were taken
  for two, and a step then checked against the wrong layers.
- Cutting a file into lines and handing each one on, and cutting a line into words: quotes, spacing
  and comments, including the difference between `# 12` and `#12`.
- That a sound line is never called malformed, and a sound table never refused.
- The wording of the other errors, the order of a step's errors, and the line number in a table's
  error.
- Which spelling of a name is shown, and the order of the joints.
- The arguments, and that the files they name are the ones that are read.

Besides examples, the whole command is compared with a separate plain model. Its generated tables
have up to four rows and columns in any order, and its logs have fifteen kinds of malformed line,
and are drawn with and without `register` steps. Both vary their quotes, capitals, accents, dashes,
invisible characters, spacing, comments and line endings. Generated tables are also damaged, and
have to be refused at the damaged line. Other tests go through all of Unicode's cased letters,
dashes, quotation marks and invisible characters.

A log of 300,000 steps takes under a second. A step takes time in proportion to the layers on its
own joint, so piling 10,000 on a single joint takes about as long.
