old_name,new_name
Manospondylus gigas,Tyrannosaurus rex
