word
dolfijn
deur
zon
bel
huis
glas
