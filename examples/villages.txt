# Ashford --- Brill --- Cray
library Ashford
library Brill
library Cray
link Ashford, Brill
link Brill, Cray
add Cray: Emma

find Ashford: Emma
borrow Brill: Emma
borrow Ashford: Emma
return Brill: Emma
