# Sumo for Two

Quick sumo bouts for two friends at one keyboard, in a terminal. SPEC.md describes the game.
