Name: Ada
Code: 5BE2-A1JJ
1. Sun
2. vaporization
3. atmosphere
4. dew point
5. dust
6. gravity
7. precipitation
8. glacier
9. aquifer

Name: Ben
Code: sjn1-v5yf
1. sun
2. oxygen
3. transpiration
4. dew-point
5. clouds
6. fog
7. precipatation
8. run off
