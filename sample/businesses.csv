Region,Agriculture,Mining,Manufacturing,Utilities,Construction,Retail,Media,Finance,Total
Northland,4512,31,843,52,2710,1204,96,688,10136
Auckland,4105,118,8212,431,28730,15311,3420,15902,76229
Waikato,11264,104,2318,171,7015,3342,301,2650,27165
Bay of Plenty,7033,27,1547,93,5121,2311,214,1873,18219
Gisborne,1398,2,161,9,455,270,18,172,2485
Hawke's Bay,3471,14,762,48,2033,1127,87,1015,8557
Taranaki,3926,71,574,41,1380,776,44,803,7615
Manawatū-Whanganui,5604,22,1031,77,2899,1562,93,1240,12528
Wellington,2107,33,1752,139,7242,3186,1688,3731,19878
Tasman,1511,12,318,17,868,351,26,309,3412
Nelson,214,4,281,11,795,452,47,398,2202
Marlborough,1764,8,352,23,737,340,5,386,3615
West Coast,902,127,143,21,398,232,3,97,1923
Canterbury,8815,88,3104,262,9156,4418,493,4207,30543
Otago,3879,64,1002,84,4210,1690,255,1764,12948
Southland,4230,29,451,35,1171,663,24,811,7414
Total,64735,754,22851,1514,74920,37235,6814,36046,244869
