parent,1a,1b,2a,3a,3b,4a
Early Ember,A/A,B/B,A/C,A/B,A/A,A/A
Ivory Bell,A/A,A/A,A/B,B/B,A/A,A/B
Red Lantern,B/B,A/A,B/C,A/A,A/B,A/A
Night Velvet,A/B,A/A,A/A,A/A,B/B,B/B
Late Gold,A/A,A/B,B/B,A/A,A/B,A/A
