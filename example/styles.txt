5 styles for 6 splits

Style 1
  Split P1.1 (2 units in city, county, ward-1)
  Sheriff [sheriff]: Ann Lee / Cy Park / Bo Diaz

Style 2
  Split P2.1 (1 unit in city, county, ward-2)
  Sheriff [sheriff]: Cy Park / Bo Diaz / Ann Lee
  City Council, Ward 2 [council-2]: Eve Stone / Dev Rao

Style 3
  Split P2.2 (1 unit in city, county, school, ward-2)
  Sheriff [sheriff]: Cy Park / Bo Diaz / Ann Lee
  City Council, Ward 2 [council-2]: Eve Stone / Dev Rao
  School Bond [bond]

Style 4
  Split P2.3 (1 unit in county, school)
  Sheriff [sheriff]: Cy Park / Bo Diaz / Ann Lee
  School Bond [bond]

Style 5
  Split P3.1 (2 units in county)
  Split P4.1 (1 unit in county)
  Sheriff [sheriff]: Bo Diaz / Ann Lee / Cy Park
