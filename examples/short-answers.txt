Name: Ada
Code: D-584N
1. Evaporates
2. snow
3. iceberg
