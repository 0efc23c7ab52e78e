# fares

Finds zone fares for motorbike rides. SPEC.md says what it is for.
