# Tonight's Paper Route

A newspaper carrier's route book for the terminal. SPEC.md says what it's meant to do.
