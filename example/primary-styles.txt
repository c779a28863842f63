6 styles for 6 splits

Style 1
  Split P1.1 (2 units in city, county, ward-1) for DEM
  Split P4.1 (1 unit in county) for DEM
  Sheriff [sheriff-d]: Bo Diaz / Ann Lee

Style 2
  Split P2.1 (1 unit in city, county, ward-2) for DEM
  Split P3.1 (2 units in county) for DEM
  Sheriff [sheriff-d]: Ann Lee / Bo Diaz

Style 3
  Split P2.1 (1 unit in city, county, ward-2) for REP
  City Council, Ward 2 [council-2-r]: Eve Stone / Dev Rao

Style 4
  Split P2.2 (1 unit in city, county, school, ward-2) for DEM
  Split P2.3 (1 unit in county, school) for DEM
  Sheriff [sheriff-d]: Ann Lee / Bo Diaz
  School Bond [bond]

Style 5
  Split P2.2 (1 unit in city, county, school, ward-2) for REP
  City Council, Ward 2 [council-2-r]: Eve Stone / Dev Rao
  School Bond [bond]

Style 6
  Split P2.2 (1 unit in city, county, school, ward-2) for unaffiliated
  Split P2.3 (1 unit in county, school) for REP, unaffiliated
  School Bond [bond]

No ballot
  Split P1.1 (2 units in city, county, ward-1) for REP, unaffiliated
  Split P2.1 (1 unit in city, county, ward-2) for unaffiliated
  Split P3.1 (2 units in county) for REP, unaffiliated
  Split P4.1 (1 unit in county) for REP, unaffiliated
