#  Ashford --- Brill --- Eype --- Firle
#     |                   |
#    Cray ------------- Dent
library Ashford
library Brill
library Cray
library Dent
library Eype
library Firle
link Ashford, Brill
link Ashford, Cray
link Brill, Eype
link Cray, Dent
link Dent, Eype
link Eype, Firle

add Brill: Kim
add Dent: Kim
add Eype: Emma
add Firle: Middlemarch

find Ashford: Middlemarch

# Ashford isn't told that Brill has closed, and has to go the long way round.
offline Brill
find Ashford: Emma

budget 2
find Ashford: Emma
budget 10
online Brill

# Brill loses its copy before anyone hears of it, so its hint is false.
pause hints
remove Brill: Kim
find Ashford: Kim
resume hints

find Ashford: Ulysses
