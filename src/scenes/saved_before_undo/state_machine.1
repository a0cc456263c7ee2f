













































3857186482 #2 613

1307474450 0 R‚Ø]w}AgƒÕ—RÀcì¤¿%¯.û»¼öÀ,{ÀÊ9„Ç %ÀöààààÀ,{Àt„Ç %ÀöààÀ@<àÀ,{Àã¯„Ç %ÀöàÀFÀÇ àÀ,{ÀE„Ç %ÀöÀFààà‚F±Ó‚ß0±cEFoxesiGFoxes 1GFoxes 2GFoxes 3GFoxes 4GFoxes 5GFoxes 6GFoxes 7GFoxes 8GFoxes 9‚ß0±cDOwlsiFOwls 1FOwls 2FOwls 3FOwls 4FOwls 5FOwls 6FOwls 7FOwls 8FOwls 9gÁx„…¿%¯.û»¼öÀ,{ÀÊ9„Ç %ÀöààààÁx„…¿%¯.û»¼öÀ,{ÀÊ9„Ç %ÀöààÀ%àÁx„…¿%¯.û»¼öÀ,{ÀÊ9„Ç %ÀöàÀFÀ%àÁx„…¿%¯.û»¼öÀ,{Àã¯„Ç %ÀöàÀFÀÇ àÁx„…¿%¯.û»¼öÀ,{ÀE„Ç %ÀöÀFàààÂ…¿%¯.û»¼öÀ,{Àt„Ç %ÀöààÀ@<àÁoÎ

2184213496 1 
