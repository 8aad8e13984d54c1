@note The café has its own staff.
@replace section "Kitchen"
- Take out the café's rubbish.

@strike "water the plants"

@add after "vacuum the carpets"
Repeat [step "sweep up any grit"] in the reading room.
