1 style for 1 split in precinct P4

Style 5
  Split P4.1 (1 unit in county)
  Sheriff [sheriff]: Bo Diaz / Ann Lee / Cy Park
