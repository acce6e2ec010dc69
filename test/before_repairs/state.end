
845462818 4906 18 2 3448
