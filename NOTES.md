# Notes

## Rules that must always hold
1. No layer is ever dissolved unless the step declared that very layer, however deeply it's buried.
   The error names the step's line and the layer's.
2. No step is left out silently. One that's rejected or malformed is reported and changes nothing,
   and then the exit code isn't 0.
3. A valid step is accepted. It removes exactly the layers that its solvent dissolves, puts its own
   resin on top if it has one, and leaves every other joint alone.
4. What the table doesn't say is never assumed safe.
5. The report shows every remaining layer, with the newest as the joint's current consolidant.
6. A layer's number is that of the line that applied it, so no two layers share one.
7. Registering never adds, removes or hides a layer, and is never accepted for a joint that exists.
   Once a log has registered a joint, nothing else ever makes a new one.
8. For a log without errors, a plan is given whenever some series of washes would take off exactly
   the layers asked for. Added to the end of its log, the plan is accepted and does just that.
9. A solvent is listed as safe exactly when a wash with it, declaring nothing, would be accepted on
   that joint. The list can be read in only one way.
10. A log with a rejected or malformed line gets no advice, and no file is ever changed.
11. In a log that declares only by name, adding comments or blank lines never changes which steps are
    accepted.
12. Two names that differ only in which of README.md's apostrophes they use are one name, everywhere.
13. A warning never changes which steps are accepted, what goes to standard output, or the exit code.

## Other rules
These are the ones that neither SPEC.md nor README.md gives.

### Files and words
- Files are UTF-8, with LF or CR LF. A line with a control character other than a tab, or with a
  mark that changes the direction of text, is malformed, even if that's in a comment.
- Invisible characters before a word or a comment are skipped, such as the byte-order mark that's
  left when two files are joined.
- A word such as `#12` is malformed unless it's quoted, so that a step isn't mistaken for a comment.
  A run such as `###` starts a comment as `#` does.
- A word that starts with a curly, single or other quotation mark is malformed, unless it's inside
  straight double quotes.
- The first mistake in the table, such as a repeated name or a short row, stops the run with no report.

### Names
- Names ignore how much space is around their words, the invisible characters that Unicode calls
  ignorable, how an accent is encoded, and which kind of dash is used. Any difference beyond those,
  capitals and apostrophes, such as a space that's left out, makes a different name.
- `i`, `I` and the Turkish `ı` and `İ` are all one letter, since `I` is the capital of two of them.

### Steps and declarations
- A resin's carrier acts only on earlier layers, and the table needn't say that it dissolves that resin.
- A `?` for a step's solvent and a layer's resin rejects the step even if it declares the layer, since
  nobody knows what would be left.
- Line numbers count blank lines and comments. Commas or spaces separate them, and repeats are harmless.
- A `register` or a rejected step applies no layer, so a step that declares its line is rejected.
- After `dissolving`, a word such as `-3`, `1,wax`, `wax,` or `"1, 2"` is a name, since it has more than
  digits and commas. A resin that's called `72` has to be declared by its line.
- Only a comment may follow `register` or a declared name, so even a comma makes the line malformed.

### Errors
- Checking goes on after a bad line, and a step gets one error for each reason to reject it.
- The error for a joint that isn't registered comes first, and then any that a bare joint would give.
- A name that fits no layer, or several, declares none, and its error comes last. So each of those
  layers that would dissolve also gets its error as an undeclared one.

### Warnings
- A comment's whole words are those of prose, and not those of a step. A word ends at a space, a
  straight double quote or one of `, . ; : ! ? ( )`, so `(5% in ethanol)` gets a warning and
  `in ethanol-free gel` doesn't.
- In a comment, a name with spaces is found without quotes too. One that's in quotes has to fill them,
  so `in "water glass"` doesn't name water. A quote that's never closed is passed over.

### The report and advice
- A `register` counts as a step. A joint without layers is reported with "no consolidant".
- The report and a plan have specimens and joints in the order, and the spelling, of their first
  accepted steps. For a specimen, that may be a step on any of its joints. The error for registering a
  joint that exists gives the same spelling of the joint, and that step's line.
- Advice gives solvents in the order and spelling of the table's heading, and a resin as its layer's
  step spelled it.
- Only the comma that separates the list, U+002C, puts a safe solvent's name in quotes.
- A plan quotes a name only if the log would otherwise refuse it, or read it as another name.
- When there's no plan, a layer is given as being in a solvent's way if the table has a `?` for the
  two, whether or not the layer was asked for, or if it would dissolve and wasn't asked for.
- A number in LINES may have leading zeros, and may be of any size. One that's past the end of the log
  gets "no joint has a layer from that line".
- Giving `--remove` twice is a wrong argument, so that the second can't silently drop the first.
