# These sites are made up.
site Milk Bluff | Santonian | Alberta
  Myledaphus sp.
site Badland 4 | Campanian - Maastrichtian
  cf. Tyrannosaurus
  Theropoda indet.
site Creek Bed | Maastrichtian | Montana
  Manospondylus gigas  # two vertebrae
  Myledaphus bipartitus
site Old Pit | Late Cretaceous
  Tyrannosaurus rex
site Top Coal | Danian
  Myledaphus? bipartitus
