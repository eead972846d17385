# adhesive-log

A command that checks a fossil preparation log. SPEC.md describes it.
