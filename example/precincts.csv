precinct,unit
P1,101
P1,102
P2,201
P2,202
P2,203
P3,301
P3,302
P4,401
