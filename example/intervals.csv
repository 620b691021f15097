name,start_ma,end_ma
Late Cretaceous,100.5,66
Santonian,86.3,83.6
Campanian,83.6,72.1
Maastrichtian,72.1,66
Danian,66,61.6
