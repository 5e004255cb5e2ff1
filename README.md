# The Cow Who Acts Differently
Collects a dairy herd's collar readings, and chooses who needs a look at milking. SPEC.md has the brief.
