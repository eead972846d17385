# Notes

## Open questions
- **Should a joint have to be introduced before it's used?** Today any new name is a new, bare joint.
  So after B-72 on `jaw`, `jwa wash with acetone` is accepted with exit code 0, and only an extra
  joint in the report shows the slip. So is a name that's missing an accent, as Greek capitals
  usually are, or that has full-width letters or a Cyrillic `Н` for `H`. A line that introduces each
  joint would catch them all, but every log would need those lines.
- **Should a log have to end with a line break?** It needn't, since some editors leave that out. So
  a log that's cut off after `apply B-72`, before `in acetone`, is read as having no solvent there.
- **Is a step wrong if it declares a layer that it doesn't dissolve?** The spec doesn't say. It's
  rejected, because the preparator would otherwise believe that a layer is gone when it's still there.
- **What if the table has a solvent and a resin, but no answer for the pair?** A step that brings
  them together is rejected, even if it declares the layer, since nobody knows what would be left.
- **Do capitals tell two joints apart?** They don't, so that a slip of the shift key can't hide a
  joint's layers from a step. So the teeth `M1` and `m1` need names such as `upper-M1` and `lower-m1`.
  Otherwise they're reported as one joint, with one current consolidant and no warning.

## Rules that must always hold
1. No layer is ever dissolved unless the step declared that very layer, however deeply it's buried.
   The error names the step's line and the layer's.
2. A rejected or malformed step changes nothing.
3. A valid step is accepted. It removes exactly the layers that its solvent dissolves, puts its own
   resin on top, and leaves every other joint alone.
4. What the table doesn't say is never assumed safe.
5. The report shows every remaining layer, with the newest as the joint's current consolidant.
6. No step is left out silently: each is either applied or reported, and then the exit code isn't 0.
7. A layer's number is that of the line that applied it, so no two layers share one.

## Other rules
- A step that names a substance missing from the table is rejected, even on a bare joint.
- A resin's carrier acts only on earlier layers, and the table needn't say that it dissolves that resin.
- Layers on top of a dissolved one stay on the joint.
- Checking goes on after a bad line, and a step gets one error for each reason to reject it.
- A rejected step applied no layer, so a later step that declares its line is rejected too.
- Line numbers count blank lines and comments. Commas or spaces separate them, and repeats are harmless.
- A joint exists from its first accepted step. One without layers is reported with "no consolidant".
- Specimens and joints are reported in the order, and the spelling, of their first accepted steps.
- Names also ignore how much space is around their words, the invisible characters that Unicode calls
  ignorable, how an accent is encoded, and which kind of dash or apostrophe is used. Any other
  difference, such as a typing mistake or a space that's left out, makes a different name.
- `i`, `I` and the Turkish `ı` and `İ` are all one letter, since `I` is the capital of two of them.
- A word such as `#12` is malformed unless it's quoted, so that a step isn't mistaken for a comment.
  A run such as `###` starts a comment as `#` does.
- A word that starts with a curly, single or other quotation mark is malformed, unless it's inside
  straight double quotes.
- Invisible characters before a word or a comment are skipped, such as the byte-order mark that's
  left when two files are joined.
- Files are UTF-8, with LF or CR LF. A line with a control character other than a tab, or with a
  mark that changes the direction of text, is malformed, even if that's in a comment.
- The first mistake in the table, such as a repeated name or a short row, stops the run with no report.
