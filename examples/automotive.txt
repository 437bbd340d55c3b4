# Automotive Technology: the old requirements, and how the courses were reorganized.

safety AUTO 100, AUTO 160

AUTO 100 becomes AUT 101                   # Shop Safety, renumbered
AUTO 110 becomes AUT 111 and AUT 112       # Electrical, split
AUTO 120 and AUTO 121 become AUT 125       # Steering and Suspension, combined
AUTO 160 becomes AUT 165                   # High-Voltage Safety, renumbered
AUTO 210 becomes AUT 215                   # Engine Performance, renumbered

AUTO 110 requires AUTO 100 min C concurrent
AUTO 120 requires AUTO 100 min C
AUTO 121 requires AUTO 100 min C and MATH 90 concurrent
AUTO 160 requires AUTO 100 min C and (AUTO 110 or ELEC 105) min C

AUTO 210 requires
  AUTO 110 min C
  and (MATH 90 or MATH 120 concurrent)

# Hybrid and Electric Vehicles
AUT 260 requires AUTO 160 min B and AUTO 110 and (AUTO 110 or ELEC 105)

# Internship
AUT 290 requires
  AUTO 100 min C
  and any two of (AUTO 120, AUTO 130, AUTO 140, AUTO 210 concurrent)
