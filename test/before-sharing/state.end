
3813320697 6516 20 2 2014
