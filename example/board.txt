# Three connectors, and a branch point between them.
node J1 0 0
node B1 600 0
node J2 1450 0
node J3 800 350

segment J1 B1
segment B1 J2
segment B1 J3

connector J1 J1 25
connector P2 J2 32
connector P3 J3 40
