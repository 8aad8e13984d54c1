@add after "mop the floor" in section "Kitchen"
Fold the dinner tables.

@note The master no longer has this step, so this amendment is listed.
@strike "polish the brass"
