action,container,from,to,weight,forward,starboard
add,FISH1,Oslo,Cadiz,24.5,-8,1.2
