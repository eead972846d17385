# adhesive-log

Fossil preparators mend specimens with resins, and write each step in a log. A solvent that's used in
one step can dissolve a resin that was put on long before, even under later ones. This command checks
a log for that mistake, and reports which resins are left on each specimen. It can also advise on
solvents before a step is taken.

- A **joint** is a place where two pieces of a specimen meet.
- A **consolidant** is a resin that bonds and hardens fragile material.
- A **layer** is the resin that one step put on one joint. It's known by the number of that step's
  line in the log. A joint's newest remaining layer is its current consolidant.

A step that means to dissolve a layer has to **declare** it. Any step whose solvent would dissolve a
layer that it doesn't declare is rejected.

## Checking a log
You need two files. The first is a table that says which solvents dissolve which resins. This is
examples/table.txt:

    # Does the solvent dissolve the resin? This is only an illustration: use your own lab's answers.
    resin            acetone  ethanol  water
    "Paraloid B-72"  yes      yes      no
    "Butvar B-98"    no       yes      no
    epoxy            no       no       no
    shellac          ?        yes      no

The second is the log, which has one step on each line. A step registers a new joint, applies a resin
to a joint, or washes a joint with a solvent. This is examples/prep.txt:

    # Hadrosaur, field jacket 12
    H-204 "left femur" register
    H-204 "left femur" apply "Paraloid B-72" in acetone
    H-204 "left femur" apply epoxy
    H-204 "left femur" wash with acetone  # forgets what's under the epoxy
    H-204 rib-3 register
    H-204 rib-3 apply shellac in ethanol
    H-204 rib-3 apply "Butvar B-98" in ethanol dissolving 7

Run `stet build` in this folder, which writes the program to tmp/main. Then give it the two files:

    $ tmp/main examples/table.txt examples/prep.txt
    examples/prep.txt:5: rejected: H-204, left femur: acetone would dissolve the Paraloid B-72 from line 3, which isn't declared
    Specimen H-204
      left femur: current consolidant epoxy
        line 4: epoxy
        line 3: Paraloid B-72 in acetone
      rib-3: current consolidant Butvar B-98
        line 8: Butvar B-98 in ethanol

    6 steps accepted, 1 rejected, 0 malformed

The first line is an error, and goes to standard error. The wash on line 5 was rejected, since its
acetone would dissolve the Paraloid under the epoxy. A rejected step changes nothing, so both layers
are still in the report, which goes to standard output. If the wash was meant to take the Paraloid
off, add `dissolving 3` after `acetone`. Line 8 declares the shellac from line 7 in that way, so it's
accepted, and the shellac is gone.

In full, the arguments are `[--safe | --remove LINES] TABLE [LOG]`. Without LOG, the program reads
standard input. The two options are explained under "Advice".

The program exits with 0 if every step was accepted, and with 1 if any was rejected or malformed, or
if `--remove` finds no plan. It exits with 2 if the arguments or the table are wrong, or if it can't
read a file or write its output. If the output's reader quits early, as `head` does, it ends quietly
with 141.

## Writing the table
The heading is the word `resin` and then the solvents. Each row says whether each solvent dissolves
one resin: `yes`, `no`, or `?` if nobody knows. Nothing is assumed safe, so a step is rejected if it
depends on a `?`, or if it names a substance that isn't in the table, even on a bare joint.

In both the table and the log, a name with spaces goes in straight double quotes, capitals don't
matter, and a `#` with a space after it starts a comment.

## Writing the log
A step has one of these three forms, and a line that can't be read as one is reported as malformed:

    SPECIMEN JOINT register
    SPECIMEN JOINT apply RESIN [in SOLVENT] [dissolving LINE, ... | dissolving RESIN]
    SPECIMEN JOINT wash with SOLVENT [dissolving LINE, ... | dissolving RESIN]

An `apply` or a `wash` is accepted if its substances are in the table, it declares only layers that
are on its joint, and the table says that its solvent dissolves those and none of the joint's others.
So declaring a layer that would stay is an error too, or you'd believe that the layer was gone.
Once the log has registered any joint, the step's own joint also has to exist. A `register` is
accepted if its joint doesn't exist yet. A joint exists from its first accepted step.

### Declaring a layer
A layer is declared by the number of the line that applied it, or by its resin's name. If you insert
a line, you have to renumber the declared lines that point below it. In a log that declares only by
name, you can add comments and blank lines anywhere.

`dissolving RESIN` declares the joint's layer of that resin, on top or buried, and the step is checked
as if it had given that layer's line. It never means the layer that the step itself applies, or one
on another joint. This is examples/by-name.txt, which leaves the layers from lines 2 and 5:

    H-204 rib-3 apply shellac in ethanol
    H-204 rib-3 apply epoxy
    H-204 rib-3 wash with ethanol dissolving shellac
    H-204 jaw apply "Paraloid B-72" in acetone
    H-204 jaw apply "Paraloid B-72" in acetone dissolving "Paraloid B-72"

The step is rejected if the joint has no layer of that resin. It's also rejected if the joint has
several, so that naming a surface coat can't take off a buried one too. The errors say:

    shellac is declared, but the joint has no layer of that resin
    shellac is declared, but the joint has more than one layer of that resin, so declare them by their lines: 1, 3

A name has to stand alone, so a step that dissolves several layers gives their lines. A word that has
only digits and commas is read as lines, quoted or not. The report, `--remove` and its plans always
go by lines.

### Registering joints
Register each joint before you work on it. From the first accepted `register` to the end of the log,
on every specimen, a mistyped name is then refused. So is registering a name that's taken, such as
the tooth `m1` after `M1`, since capitals don't tell names apart:

    log.txt:3: rejected: H-1, jwa: this joint isn't registered
    log.txt:4: rejected: H-1, m1: this joint already exists, as M1 from line 1

You can start at the end of an old log, with its next new joint, and renumber nothing. The joints
that it already has stay usable, with their layers. Registering one of those is rejected, and doesn't
start the checking.

There are two limits:
- Nothing is checked this way before the first `register`. There, a misspelled specimen or joint is
  taken for a new one with no layers, so its step isn't checked against the real ones. Look in the
  report for a joint that you don't expect.
- A slip that spells another real joint, such as `rib-2` for `rib-3`, can't be caught. If
  registering `m1` was refused, later steps on `m1` still go to `M1`, so give it another name.

## Advice
Two options help you choose the next step. Both read the table and the log as usual, and change no
file. Only one can be given. If any line of the log is rejected or malformed, the record may not match
the specimen. So the errors are followed by `no advice: the log has errors`, nothing goes to standard
output, and the program exits with 1.

Advice needs no `register`, and is only as good as the log. A mistyped joint or a cut-off last line
can spoil the record with no error, and so make the advice wrong.

The examples below use the same table, and the log examples/bench.txt:

    H-204 "left femur" register
    H-204 "left femur" apply shellac in ethanol
    H-204 "left femur" apply "Paraloid B-72"
    H-204 "left femur" apply epoxy
    H-204 rib-3 register
    H-204 rib-3 apply "Butvar B-98" in ethanol
    H-204 rib-3 apply "Paraloid B-72" in acetone

### Which solvents can a joint stand?
`--safe` adds a line to each joint in the report, with the solvents whose answer is `no` for all of
its layers, or else `no safe solvent`. A name that has a comma is put in straight double quotes, as
in `safe solvents: "ethanol, 10% in water", white spirit`.

    $ tmp/main --safe examples/table.txt examples/bench.txt
    Specimen H-204
      left femur: current consolidant epoxy
        line 4: epoxy
        line 3: Paraloid B-72
        line 2: shellac in ethanol
        safe solvents: water
      rib-3: current consolidant Paraloid B-72
        line 7: Paraloid B-72 in acetone
        line 6: Butvar B-98 in ethanol
        safe solvents: water

    7 steps accepted, 0 rejected, 0 malformed

### How do some layers come off, and the rest stay?
`--remove LINES` names layers by their lines, with commas and no spaces between. In place of the
report it prints a plan, as steps that can be added to the end of the log. The plan begins with an
empty line, in case the log doesn't end with a line break.

    $ tmp/main --remove 2,3,7 examples/table.txt examples/bench.txt

    H-204 "left femur" wash with ethanol dissolving 2, 3
    H-204 rib-3 wash with acetone dissolving 7

A solvent is usable if it dissolves an asked layer and no other, and has no `?` for any layer that's
still on the joint. So one wash can clear the way for another, and their order matters. Each takes the
usable solvent that removes the most layers, and the first in the table on a tie.

If any asked layer can't be taken off, there's no plan for any joint, and it exits with 1. Standard
error explains each such line, as its joint would stand after all usable washes:

    $ tmp/main --remove 3,4,9 examples/table.txt examples/bench.txt
    no plan: line 3: the table doesn't say whether acetone dissolves the shellac from line 2
    no plan: line 3: ethanol would also dissolve the shellac from line 2
    no plan: line 4: no solvent in the table is known to dissolve epoxy
    no plan: line 9: no joint has a layer from that line

## What's proved
These hold for any table and any log, in every run that finishes. They take it on trust that each
line is split into the right words, and that two spellings of one name are seen to be the same. Those
jobs, and a few others, are only tested, as the next section says.

**Reading**
- A line of the log is passed over only if it looks blank or starts with `#`. Any other line is
  reported as malformed, or is read as the step that its words spell out. No word is dropped, and no
  declaration is made up.
- If a table is accepted, every line with words is its heading or one of its rows, and every answer
  is the one written in that resin's row and that solvent's column.

**Steps**
- A well-formed step is accepted exactly when it meets the rules under "Writing the log", and otherwise
  gets an error. A substance that's missing from the table, or a `?`, never counts as safe.
- No line removes a layer, unless it's a step on that joint which declares the layer and dissolves it.
- Each undeclared layer that would dissolve, at any depth, gets an error that names the layer's line.
- An accepted step removes the layers that it dissolves, keeps the others in order, adds its own
  resin, if any, on top under its own line's number, and changes no other joint. Its joint then exists.
- If the joint has one layer of a resin, declaring it by name is accepted exactly when declaring its
  line would be, and has the same effect. If the joint has none or several, the step is rejected.
- If a step declares by name, or declares nothing, line numbers don't affect whether it's accepted,
  or which resins it leaves. A comment or a blank line changes no joint.
- Once a `register` has been accepted, and not before, only a `register` can make a new joint.
- Registering leaves the layers of every joint as they were, and is refused if the joint exists.
- A line that gets an error is counted as rejected or malformed, and changes no joint.
- No two layers share a line number, and on each joint the numbers rise from the bottom to the top.

**Advice**
- `--safe` lists a solvent for a joint exactly when a wash with it, declaring nothing, would be
  accepted there. It lists them in the order and spelling of the table's heading.
- Two different lists of safe solvents are never printed as the same text, so long as no name has a
  straight double quote in it. That the table can't hold such a name is only tested.
- The washes that `--remove` chooses would be accepted in turn, take off exactly the asked layers,
  and leave every other. Writing them out as lines of the log is only tested.
- A plan is refused only if an asked line has no layer, or no series of washes would take off just
  the asked layers. Then an error is printed, nothing goes to standard output, and it exits with 1.
- With either option, a log that has an error puts nothing on standard output, and exits with 1.

**Output**
- Each error in the log is printed after the number of the line that caused it. If standard error
  can't be written, the errors are lost, and only the report's counts and the exit code show them.
- Only an accepted step gets a warning. It gets one, after its line's number, exactly when the search
  of its comment finds something. That search is only tested.
- What a well-formed step's comment says doesn't affect whether it's accepted, or the layers that it
  leaves. A warning isn't counted as an error, so it changes neither standard output nor the exit code.
- The report that's printed has every joint under its specimen, with all of its remaining layers,
  newest first. The current consolidant is the layer with the highest line number.
- After a report, the exit code is 1 if the log had an error, and otherwise 0.
- If the table is refused, reading an open file fails, or the output can't be written, the run stops
  and exits with 2 (or 141, if the output's reader quit). That it also stops for a file that can't be
  opened, such as a missing log, is only tested.

## What's only tested
- **Deciding whether two spellings are the same name is only tested.** The proofs would still hold if
  one joint were taken for two, and a step then checked against the wrong layers.
- So are cutting a file into lines and handing each one on, and cutting a line into words. That covers
  quotes, spacing and comments, including the difference between `# 12` and `#12`.
- Only tests show that a sound line is never called malformed, and a sound table never refused.
- Only tests check which comments get a warning.
- They check the wording of every error but the one for an undeclared layer, the order of a step's
  errors, and the line number in a table's error. They also check that a step gets the same errors
  whether it declares a layer by name or by line.
- They check which spelling of a name is shown, and the order of the joints.
- They check which usable solvent each wash of a plan takes, and the reasons that are given when
  there's no plan.
- They check the arguments, including the numbers in LINES, and that the files they name are the ones
  that are read.

Besides running examples, the tests compare the whole command with a separate plain model, on
generated tables and logs. Those tables have up to four rows and columns, and some are damaged and
have to be refused at the damaged line. The logs have every kind of step, sixteen kinds of malformed
line, and comments that have to get exactly the model's warnings. Both vary their quotes, capitals,
accents, dashes, apostrophes, invisible characters, spacing and line endings.

Advice is compared with the model too, and each plan is added to its log, which then has to lose just
the asked layers. Other tests go through all of Unicode's cased letters, dashes, quotation marks and
invisible characters, and one checks every character against the list of apostrophes below.

To check all of this yourself, run `stet prove --thorough`, and then `stet test --thorough --scripts`.

## Fine points
NOTES.md has the smaller rules that aren't given here.

### Warnings about comments
A comment isn't checked, so it can hide work that was really done. A `#` may be meant as "number", or
a step may be appended to a log that ends in a comment with no line break:

    H jaw apply epoxy # 2 in ethanol
    H jaw apply epoxy  # end of MondayH jaw apply shellac

So an accepted step gets a warning if the comment on its line has any of these:
- `apply` and then a resin of the table;
- `wash with` and then a solvent of the table;
- `in` and then a solvent of the table, but only if the step is an `apply` with no solvent.

These are whole words, in any capitals. The name is bare or quoted, and is compared as any other is.
A stray quote in a comment is harmless. The line gets one warning on standard error, in line order
among the errors, with either option or none:

    log.txt:2: warning: the comment may hide a solvent or a step, and isn't checked

A warning isn't an error. The step stands, and the report, the advice and the exit code are the same.
To be rid of it, move the work out of the comment, or reword the comment.

Some hidden work gets no warning:
- A line that's only a comment is never searched, since that's how a step is struck out. That includes
  a step that's appended to such a line, and `# 12 jaw wash with ethanol` for specimen 12.
- A `register` that a comment swallowed isn't noticed.
- Nor is a name that's misspelled or isn't in the table, or any other wording, such as
  `in warm ethanol` or `in (ethanol)`.
- `in` and a solvent don't count on a step that already has a solvent, or on a `register`.

### Apostrophes
In every name, these all count as the same apostrophe:

    '  U+0027    `  U+0060    ´  U+00B4    ʹ  U+02B9    ʻ  U+02BB
    ʼ  U+02BC    ʽ  U+02BD    ՚  U+055A    ‘  U+2018    ’  U+2019
    ‛  U+201B    ′  U+2032    ‵  U+2035    ꞌ  U+A78C    ＇ U+FF07

So do U+0374, U+1FEF and U+1FFD, which are Unicode's other codes for three of them, and U+A78B, which
is the capital of U+A78C. Any other mark makes a different name. A name that begins with U+0027,
U+2018, U+2019, U+201B or U+FF07 goes in straight double quotes, since those are also quotation marks.

### Speed
A log of 300,000 steps takes under a second, with advice or without, and about a second if each has a
comment. A step takes time in proportion to the layers on its own joint, so piling 10,000 on a single
joint takes about as long.
