# Odds on the Tortoise

A bookmaking game, served over TCP to any line-by-line client. SPEC.md describes it.
