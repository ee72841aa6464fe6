
3510977721 15565 25 2 5202
