# Propellant Left for Science

An HTTP service that works out how much propellant a space probe has left from its thruster firings, and which proposed maneuvers it can still afford. It keeps its data in Postgres 14 or later.
