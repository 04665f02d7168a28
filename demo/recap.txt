LAYTIME 3.5 WWD SHEX UU, NOR WIBON/WIPON
DEM USD 12,500.25 PDPR / DHDWTS BENDS
