# Welcome <!-- pinned -->
Be the first merchant to earn twenty **coins** by trade.

# Commerce
## Trading
To **trade**, bring a ship to a port. The port pays a coin for each cargo on the ship.

## Cargo
**Cargo** is wool, wine or spice. Draw two cargoes at the start of your turn.

# The sea
## Ships
A **ship** sails one space a turn, from port to port. It can't leave port in a storm.

## Ports
A **port** is a space on the coast. It shelters one ship from a storm.

## Weather
A **storm** sinks every ship at sea. A sunken ship is lost, and the ship's owner takes a new ship.

# Taking turns
On your **turn**, move a ship. The turn then passes to the left.
