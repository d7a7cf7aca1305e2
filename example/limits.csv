from,to,min_weight,max_weight,min_trim,max_trim,min_list,max_list
Oslo,Brest,0,100,-500,500,-50,50
Brest,Cadiz,0,80,-500,500,-50,50
