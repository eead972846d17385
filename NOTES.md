# Notes

## Open questions
- **Is a step wrong if it declares a layer that it doesn't dissolve?** The spec doesn't say. It's
  rejected, because the preparator would otherwise believe that a layer is gone when it's still there.
- **What if the table has a solvent and a resin, but no answer for the pair?** A step that brings
  them together is rejected, even if it declares the layer, since nobody knows what would be left.
- **Do capitals tell two joints apart?** They don't, so that a slip of the shift key can't hide a
  joint's layers from a step. So the teeth `M1` and `m1` need names such as `upper-M1` and `lower-m1`.

## Rules that must always hold
1. No layer is ever dissolved unless the step declared that very layer, however deeply it's buried.
   The error names the step's line and the layer's.
2. A rejected or malformed step changes nothing.
3. A valid step is accepted. It removes exactly the layers that its solvent dissolves, puts its own
   resin on top, and leaves every other joint alone.
4. What the table doesn't say is never assumed safe.
5. The report shows every remaining layer, with the newest as the joint's current consolidant.
6. No step is left out silently: each is either applied or reported, and then the exit code isn't 0.
