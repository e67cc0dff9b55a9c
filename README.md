# Commuter pass coverage register

A library for a Go expense system. It deducts the stretches that an employee's rail passes cover
from a business trip, and finds the claims that a changed pass or fare affects.
