safety AUTO 100              # This is Shop Safety.
AUTO 100 becomes AUT 101     # It was renumbered.

AUT 215 requires AUTO 100 min C
AUT 290 requires AUTO 100 min C and (MATH 90 or MATH 120 or "Placement test")
