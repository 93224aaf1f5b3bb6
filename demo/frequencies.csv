word,frequency
kabel,9
kamer,280
sabel,2
kameel,3
kasteel,28
kaas,23
kaars,6
laars,4
haas,3
vaas,5
kat,53
kam,5
kast,30
rat,23
mat,5
ham,8
hamster,2
hamer,9
hand,200
tand,10
mand,4
hart,196
hard,160
harp,2
hond,169
mond,166
boom,52
boot,96
boter,6
noot,4
brood,34
bel,90
bed,240
pet,13
pen,22
lepel,5
leeuw,15
klepel,0.2
sleutel,81
schotel,3
schaap,7
schaar,6
aap,29
appel,10
vis,50
vinger,29
muis,11
huis,819
muur,67
vuur,101
deur,247
ster,44
stoel,51
stok,14
sok,3
klok,24
klomp,1
fiets,22
konijn,19
koning,139
dolfijn,2
trein,73
ei,16
eikel,5
touw,26
wolk,5
wortel,6
jas,48
zon,69
glas,57
