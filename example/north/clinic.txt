@note The step keeps its references, such as the one in Offices.
@replace "mop the floor" in section "Washrooms"
Wash the floor with chlorine solution.

@add before "put out the wet-floor sign"
Turn off the alarm.
