













































4232473284 #2 534

1358080883 0 R‚Ø]w}AgƒÕ—RÀcì¤¿%¯.û»¼öÀ,{ÀÊ9„Ç %ÀöààààÀ,{ÀÊ9„Ç %ÀöààÀ%àÀ,{ÀÊ9„Ç %ÀöàÀFÀ%àÀ,{Àã¯„Ç %ÀöàÀFÀÇ à‚F±Ó‚ß0±cEFoxesiGFoxes 1GFoxes 2GFoxes 3GFoxes 4GFoxes 5GFoxes 6GFoxes 7GFoxes 8GFoxes 9‚ß0±cDOwlsiFOwls 1FOwls 2FOwls 3FOwls 4FOwls 5FOwls 6FOwls 7FOwls 8FOwls 9dÁx„…¿%¯.û»¼öÀ,{ÀÊ9„Ç %ÀöààààÁx„…¿%¯.û»¼öÀ,{ÀÊ9„Ç %ÀöààÀ%àÁx„…¿%¯.û»¼öÀ,{ÀÊ9„Ç %ÀöàÀFÀ%àÁx„…¿%¯.û»¼öÀ,{Àã¯„Ç %ÀöàÀFÀÇ à

2184213496 1 
