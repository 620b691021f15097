// Tables that several tests share.

pub const intervals_csv = """
  name,start_ma,end_ma
  Danian,66,61.6
  Maastrichtian,72.1,66
  Campanian,83.6,72.1
  Santonian,86.3,83.6
  Late Cretaceous,100.5,66
  """

pub const renamings_csv = """
  old_name,new_name
  Manospondylus gigas,Dynamosaurus imperiosus
  Dynamosaurus imperiosus,Tyrannosaurus rex
  """

pub const taxa_csv = """
  name,rank,parent
  Tyrannosaurus,genus,Theropoda
  Triceratops,Genus,Ceratopsidae
  Edmontosaurus,genus,Ornithischia
  Ceratopsidae,family,Ornithischia
  Ornithischia,order,Dinosauria
  Theropoda,clade,Dinosauria
  Dinosauria,clade,
  Myledaphus,genus,
  """
