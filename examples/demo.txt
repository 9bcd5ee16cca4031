# 3000 seekers apply among 1500 vacancies. The second round sheds some mirrors.
generate 3000 1500
round 2

# A fifth worker joins, and is given its share of the links.
join
round

# More seekers arrive, and a worker crashes partway through the round.
generate 500 1500
link s1 v9000 95
fail w2 at 150
round

# Another is cut off, is dropped, and then wakes up. What it sends is ignored.
stall w3 at 100
round 2
