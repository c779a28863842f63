5 styles for 6 splits

Style 1
  Split P1.1 (2 units in city, county, ward-1)
  Sheriff [sheriff]: Bo Diaz / Cy Park / Ann Lee

Style 2
  Split P2.1 (1 unit in city, county, ward-2)
  Sheriff [sheriff]: Cy Park / Ann Lee / Bo Diaz
  City Council, Ward 2 [council-2]: Eve Stone / Dev Rao

Style 3
  Split P2.2 (1 unit in city, county, school, ward-2)
  Sheriff [sheriff]: Cy Park / Ann Lee / Bo Diaz
  City Council, Ward 2 [council-2]: Eve Stone / Dev Rao
  School Bond [bond]

Style 4
  Split P2.3 (1 unit in county, school)
  Sheriff [sheriff]: Cy Park / Ann Lee / Bo Diaz
  School Bond [bond]

Style 5
  Split P3.1 (2 units in county)
  Split P4.1 (1 unit in county)
  Sheriff [sheriff]: Ann Lee / Bo Diaz / Cy Park
