# adhesive-log

Checks a fossil preparation log. It reports the layers of resin on each joint, and rejects any step
whose solvent would dissolve an earlier layer that the step doesn't declare.

    stet build
    tmp/main examples/table.txt examples/prep.txt

The arguments are `TABLE [LOG]`, and without LOG it reads standard input. The example has one bad
step, so it prints an error on standard error, and then the report on standard output:

    examples/prep.txt:4: rejected: H-204, left femur: acetone would dissolve the Paraloid B-72 from line 2, which isn't declared
    Specimen H-204
      left femur: current consolidant epoxy
        line 3: epoxy
        line 2: Paraloid B-72 in acetone
      rib-3: current consolidant Butvar B-98
        line 6: Butvar B-98 in ethanol

    4 steps accepted, 1 rejected, 0 malformed

It exits with 0 if every step was accepted, with 1 if any was rejected or malformed, and with 2 if
the arguments or the table are wrong, or a file can't be read or the report written.

## The log
Each line is one step:

    SPECIMEN JOINT apply RESIN [in SOLVENT] [dissolving LINE, ...]
    SPECIMEN JOINT wash with SOLVENT [dissolving LINE, ...]

A layer is declared by the number of the line that applied it, so inserting a line means renumbering
the declarations that point below it. This is examples/prep.txt. Adding `dissolving 2` after
`acetone` on line 4 makes that step valid.

    # Hadrosaur, field jacket 12
    H-204 "left femur" apply "Paraloid B-72" in acetone
    H-204 "left femur" apply epoxy
    H-204 "left femur" wash with acetone  # forgets what's under the epoxy
    H-204 rib-3 apply shellac in ethanol
    H-204 rib-3 apply "Butvar B-98" in ethanol dissolving 5

A step is accepted if its substances are in the table, it declares only layers that are on its
joint, and the table says that its solvent dissolves those and none of the joint's others.

## The table
The heading is the word `resin` and then the solvents. Each row says whether each solvent dissolves
one resin: `yes`, `no`, or `?` if nobody knows. A step that depends on a `?` is rejected.

    resin            acetone  ethanol  water
    "Paraloid B-72"  yes      yes      no
    shellac          ?        yes      no

In both files, a name with spaces goes in double quotes, capitals don't matter, and a `#` with a
space after it starts a comment. NOTES.md has the finer points.

## What's proved
For any table, layers and step, once they've been parsed and their names matched:
- A step is accepted exactly when it meets the rule above. A missing substance or an unanswered pair
  never counts as safe.
- No layer is removed unless the step declared it. Each undeclared layer that would dissolve is
  among the reasons for the rejection, at any depth.
- An accepted step removes the layers that it dissolves, keeps the others in order, adds its own
  resin on top, and changes no other joint.

For any line of a log, if it gets an error, it's counted as rejected or malformed and changes no joint.

## What's only tested
Parsing the two files, matching a step's names to the table and to a joint, numbering the layers, the
wording of errors, the report (including its choice of the current consolidant) and the exit codes.
Besides examples, the whole command is compared with a separate plain model on generated tables and
logs.

A log of 300,000 steps takes under a second. A step takes time in proportion to the layers on its
own joint, so piling 10,000 on a single joint takes about as long.
