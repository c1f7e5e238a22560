# Welcome <!-- pinned -->
Each player takes a ship.

# Trading
Load a ship with wool, and sell it abroad.

# Ships
A **ship** sails one space a turn.
