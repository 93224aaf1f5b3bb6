sound,vowel,place,manner,voiced,height,backness,rounded,length
p,no,labial,stop,no,,,,
b,no,labial,stop,yes,,,,
t,no,alveolar,stop,no,,,,
d,no,alveolar,stop,yes,,,,
k,no,velar,stop,no,,,,
f,no,labial,fricative,no,,,,
v,no,labial,fricative,yes,,,,
s,no,alveolar,fricative,no,,,,
z,no,alveolar,fricative,yes,,,,
x,no,velar,fricative,no,,,,
ɣ,no,velar,fricative,yes,,,,
h,no,glottal,fricative,no,,,,
m,no,labial,nasal,yes,,,,
n,no,alveolar,nasal,yes,,,,
ŋ,no,velar,nasal,yes,,,,
l,no,alveolar,lateral,yes,,,,
r,no,alveolar,trill,yes,,,,
ʋ,no,labial,glide,yes,,,,
j,no,palatal,glide,yes,,,,
ɪ,yes,,,,high,front,no,short
ɛ,yes,,,,mid,front,no,short
ʏ,yes,,,,high,front,yes,short
ɑ,yes,,,,low,back,no,short
ɔ,yes,,,,mid,back,yes,short
ə,yes,,,,mid,central,no,short
i,yes,,,,high,front,no,long
y,yes,,,,high,front,yes,long
u,yes,,,,high,back,yes,long
eː,yes,,,,mid,front,no,long
øː,yes,,,,mid,front,yes,long
oː,yes,,,,mid,back,yes,long
aː,yes,,,,low,central,no,long
ɛi,yes,,,,mid,front,no,diphthong
œy,yes,,,,mid,front,yes,diphthong
ɑu,yes,,,,low,back,yes,diphthong
