# Dough Oven Planner

An HTTP service where bakers reserve proofing racks and oven decks for their batches of dough.
