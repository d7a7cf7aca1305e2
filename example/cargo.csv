container,from,to,weight,forward,starboard
TIMBER1,Oslo,Cadiz,30,2.5,0
PAPER1,Oslo,Brest,28,-5,1
STEEL1,Oslo,Brest,30,4,-1
