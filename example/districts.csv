district,unit
county,101
county,102
county,201
county,202
county,203
county,301
county,302
county,401
city,101
city,102
city,201
city,202
ward-1,101
ward-1,102
ward-2,201
ward-2,202
school,202
school,203
