link s1 v1 60
link s1 v2 30
link s2 v1 40
round
fail w2
round
