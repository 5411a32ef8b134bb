# branch_lanes

Draws the links among a list's rows in a narrow gutter of lanes. SPEC.md is the brief, and NOTES.md
has the rules.
