# Cleaning Handbook

Sign in at the front desk, and collect your keys and trolley.

## 1. Washrooms

[locked] Never mix bleach with any other cleaner. The fumes can kill.

1. Put out the wet-floor sign.
2. Clean the toilets and basins with the red cloths.
3. Mop the floor.
4. When the floor is dry, take in the sign from [step 1].

## 2. Kitchen

[locked] Switch off the oven at the wall before you work near it.

1. Wipe the worktops with the green cloths.
2. Mop the floor.

## 3. Offices

1. Water the plants.
2. Empty the bins.
3. Vacuum the carpets. Treat a spill as in [steps 1.3 to 1.4].
