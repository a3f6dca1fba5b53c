# Mina has a drawing for every shape in the table.
character mina
shapes rest M N S K F A EO E O U EU I
rest rest

# Joon has fewer, so the table's substitutes stand in, and N, K and F are left out.
character joon
shapes idle M A I O
rest idle

# Bori is a mascot, whose three drawings have names of their own.
character bori
shapes shut open round
rest shut
show M = shut
show A I = open
show O = round
