Ranges (in millions of years ago)
genus          certain_first  certain_last   certain_from  certain_to  possible_from  possible_to  finds  doubtful
Myledaphus     Santonian      Maastrichtian          83.6        72.1           86.3         61.6      3         1
Tyrannosaurus  Maastrichtian  Maastrichtian             -           -          100.5           66      3         1

First and last appearances
genus          appearance      age               from    to  site        written                 source
Myledaphus     certain first   Santonian         86.3  83.6  Milk Bluff  Myledaphus sp.          example/finds.txt:3
Myledaphus     certain last    Maastrichtian     72.1    66  Creek Bed   Myledaphus bipartitus   example/finds.txt:9
Myledaphus     possible first  Santonian         86.3  83.6  Milk Bluff  Myledaphus sp.          example/finds.txt:3
Myledaphus     possible last   Danian              66  61.6  Top Coal    Myledaphus? bipartitus  example/finds.txt:13
Tyrannosaurus  certain first   Maastrichtian     72.1    66  Creek Bed   Manospondylus gigas     example/finds.txt:8
Tyrannosaurus  certain last    Maastrichtian     72.1    66  Creek Bed   Manospondylus gigas     example/finds.txt:8
Tyrannosaurus  possible first  Late Cretaceous  100.5    66  Old Pit     Tyrannosaurus rex       example/finds.txt:11
Tyrannosaurus  possible last   Maastrichtian     72.1    66  Creek Bed   Manospondylus gigas     example/finds.txt:8

Genera per interval
interval          from    to  certain  doubtful  range_through
Late Cretaceous  100.5    66        2         0              2
Santonian         86.3  83.6        1         0              1
Campanian         83.6  72.1        0         0              1
Maastrichtian     72.1    66        2         0              2
Danian              66  61.6        0         1              0
