action,container
remove,PAPER1
