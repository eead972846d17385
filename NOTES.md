# Notes

## Open questions
- Are a comment's "whole words" those of prose, or those of a step, which end only at a space? For now
  they're those of prose, since a missed warning costs more than a needless one. So `# 5% in ethanol,
  brushed on` and `# 5% in white spirit` both get the warning. "Other rules" has the details.

## Rules that must always hold
1. No layer is ever dissolved unless the step declared that very layer, however deeply it's buried.
   The error names the step's line and the layer's.
2. A rejected or malformed step changes nothing.
3. A valid step is accepted. It removes exactly the layers that its solvent dissolves, puts its own
   resin on top if it has one, and leaves every other joint alone.
4. What the table doesn't say is never assumed safe.
5. The report shows every remaining layer, with the newest as the joint's current consolidant.
6. No step is left out silently: each is either applied or reported, and then the exit code isn't 0.
7. A layer's number is that of the line that applied it, so no two layers share one.
8. Once a log has registered a joint, nothing but `register` ever makes a new joint.
9. Registering never adds, removes or hides a layer, and is never accepted for a joint that exists.
10. A log with no `register` step is checked by the rules for layers and substances alone, so it gets
    the report and the exit code that it did before there was such a step, except as rule 17 requires.
11. A plan that's added to the end of its log is accepted, takes off exactly the layers asked for,
    and leaves every other layer.
12. For a log without errors, a plan is given whenever some series of washes would do that.
13. A solvent is listed as safe exactly when a wash with it, declaring nothing, would be accepted on
    that joint.
14. A log with a rejected or malformed line gets no advice, and no file is ever changed.
15. In a log that declares only by name, adding comments or blank lines never changes which steps are
    accepted.
16. A log that had no errors before layers could be declared by name gets the same report and the same
    advice as it did then, except as rules 17 and 18 require.
17. Two names that differ only in which of README.md's apostrophes they use are one name, everywhere.
18. A list of safe solvents can be read in only one way.
19. A warning never changes which steps are accepted, what goes to standard output, or the exit code.

## Other rules
- A step that names a substance missing from the table is rejected, even on a bare joint.
- A step that declares a layer which it wouldn't dissolve is rejected, or the preparator would believe
  that the layer is gone.
- A `?` for a step's solvent and a layer's resin rejects the step even if it declares the layer, since
  nobody knows what would be left.
- A resin's carrier acts only on earlier layers, and the table needn't say that it dissolves that resin.
- Layers on top of a dissolved one stay on the joint.
- Checking goes on after a bad line, and a step gets one error for each reason to reject it.
- A rejected step applied no layer, so a later step that declares its line is rejected too.
- Line numbers count blank lines and comments. Commas or spaces separate them, and repeats are harmless.
- A name that fits several of the joint's layers declares none of them. The error lists their lines,
  and each one that would dissolve also gets its error as an undeclared layer.
- The error for a name that fits no layer, or several, comes last among a step's errors.
- After `dissolving`, a word such as `-3`, `1,wax`, `wax,` or `"1, 2"` is a name, since it has more than
  digits and commas. A resin that's called `72` has to be declared by its line.
- Only a comment may follow a declared name, so even a comma on its own makes the line malformed.
- A joint exists from its first accepted step. One without layers is reported with "no consolidant".
- Only a comment may follow `register`. It counts as a step, but applies no layer, so its line can't
  be declared.
- Registering a joint that exists, from any accepted step, is rejected. The error gives the joint's
  spelling in its first accepted step, and that step's line.
- From the first accepted `register` on, an `apply` or a `wash` on a joint that doesn't exist is
  rejected, on every specimen. That error comes first, and then any that a bare joint would give.
- A joint that existed before the first `register` stays usable, with its layers.
- A rejected or malformed `register` doesn't start that checking.
- Specimens and joints are reported in the order, and the spelling, of their first accepted steps.
- Capitals don't tell names apart, so that a slip of the shift key can't hide a joint's layers. The
  teeth `M1` and `m1` need names such as `upper-M1` and `lower-m1`.
- Names also ignore how much space is around their words, the invisible characters that Unicode calls
  ignorable, how an accent is encoded, and which kind of dash is used. Any other difference, such as
  a typing mistake or a space that's left out, makes a different name.
- `i`, `I` and the Turkish `ı` and `İ` are all one letter, since `I` is the capital of two of them.
- A word such as `#12` is malformed unless it's quoted, so that a step isn't mistaken for a comment.
  A run such as `###` starts a comment as `#` does.
- In a comment, a word ends at a space, a straight double quote or one of `, . ; : ! ? ( )`, so
  `(5% in ethanol)` gets a warning and `in ethanol-free gel` doesn't.
- In a comment, a name with spaces is found without quotes too. One that's in quotes has to fill them,
  so `in "water glass"` doesn't name water. A quote that's never closed is passed over.
- A word that starts with a curly, single or other quotation mark is malformed, unless it's inside
  straight double quotes.
- Invisible characters before a word or a comment are skipped, such as the byte-order mark that's
  left when two files are joined.
- Files are UTF-8, with LF or CR LF. A line with a control character other than a tab, or with a
  mark that changes the direction of text, is malformed, even if that's in a comment.
- A log needn't end with a line break, since some editors leave that out.
- The first mistake in the table, such as a repeated name or a short row, stops the run with no report.
- Advice gives solvents in the order and spelling of the table's heading, and a resin as its layer's
  step spelled it.
- Only the comma that separates the list, U+002C, puts a safe solvent's name in quotes.
- A plan has its joints in the report's order and spelling, so a specimen is spelled as in its own
  first accepted step, whichever joint that was on.
- A plan quotes a name only if the log would otherwise refuse it, or read it as another name.
- A layer is in a solvent's way if the table has a `?` for the two, whether or not the layer was asked
  for, or if it would dissolve and wasn't asked for. One that a usable wash removes isn't in the way.
- A number in LINES may have leading zeros, and may be of any size. One that's past the end of the log
  gets "no joint has a layer from that line".
- Giving `--remove` twice is a wrong argument, so that the second can't silently drop the first.
