word,sounds
kabel,ˈk aː b ə l
kamer,ˈk aː m ə r
sabel,ˈs aː b ə l
kameel,k aː ˈm eː l
kasteel,k ɑ s ˈt eː l
kaas,k aː s
kaars,k aː r s
laars,l aː r s
haas,h aː s
vaas,v aː s
kat,k ɑ t
kam,k ɑ m
kast,k ɑ s t
rat,r ɑ t
mat,m ɑ t
ham,h ɑ m
hamster,ˈh ɑ m s t ə r
hamer,ˈh aː m ə r
hand,h ɑ n t
tand,t ɑ n t
mand,m ɑ n t
hart,h ɑ r t
hard,h ɑ r t
harp,h ɑ r p
hond,h ɔ n t
mond,m ɔ n t
boom,b oː m
boot,b oː t
boter,ˈb oː t ə r
noot,n oː t
brood,b r oː t
bel,b ɛ l
bed,b ɛ t
pet,p ɛ t
pen,p ɛ n
lepel,ˈl eː p ə l
leeuw,l eː ʋ
klepel,ˈk l eː p ə l
sleutel,ˈs l øː t ə l
schotel,ˈs x oː t ə l
schaap,s x aː p
schaar,s x aː r
aap,aː p
appel,ˈɑ p ə l
vis,v ɪ s
vinger,ˈv ɪ ŋ ə r
muis,m œy s
huis,h œy s
muur,m y r
vuur,v y r
deur,d øː r
ster,s t ɛ r
stoel,s t u l
stok,s t ɔ k
sok,s ɔ k
klok,k l ɔ k
klomp,k l ɔ m p
fiets,f i t s
konijn,k oː ˈn ɛi n
koning,ˈk oː n ɪ ŋ
dolfijn,d ɔ l ˈf ɛi n
trein,t r ɛi n
ei,ɛi
eikel,ˈɛi k ə l
touw,t ɑu
wolk,ʋ ɔ l k
wortel,ˈʋ ɔ r t ə l
jas,j ɑ s
zon,z ɔ n
glas,ɣ l ɑ s
