@add before section "Washrooms"
## Arrival
Use the side door.

@add after section "Offices"
## Pool
[locked] Never enter the plant room alone.

1. Hose the deck.
2. Treat a spill as in [step "mop the floor" in section "Washrooms"].
