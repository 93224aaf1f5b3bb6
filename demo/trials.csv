trial,target,picture2,role2,picture3,role3,picture4,role4
1,kabel,kamer,onset,sabel,rhyme,vis,unrelated
2,hamster,ham,onset,fiets,unrelated,leeuw,unrelated
3,klok,sok,rhyme,muur,unrelated,vaas,unrelated
4,konijn,koning,onset,trein,unrelated,appel,unrelated
5,boom,boot,onset,bed,unrelated,jas,unrelated
6,hart,harp,onset,deur,unrelated,fiets,unrelated
