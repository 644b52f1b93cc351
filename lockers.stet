// Simulates a neighborhood's parcel lockers for a planner that's written in Go.
