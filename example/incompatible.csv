parent,partner
Red Lantern,Ivory Bell
