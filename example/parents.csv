parent,first_flower,last_flower,blooms,pollen_days
Early Ember,2027-03-28,2027-04-08,2,21
Ivory Bell,2027-04-10,2027-04-22,3,14
Red Lantern,2027-04-15,2027-04-27,2,14
Night Velvet,2027-04-26,2027-05-08,2,14
Late Gold,2027-05-04,2027-05-15,1,10
