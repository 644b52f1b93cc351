# Lockers Full by Thursday
A library for Go that simulates a neighborhood's parcel lockers. SPEC.md says what it's for.
