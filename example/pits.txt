site North Pit | Campanian
  Aus bus
  cf. Cus
site South Pit | Danian
  Aus sp.
