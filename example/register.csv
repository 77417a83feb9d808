plot,owner,parts,rate
1,Ames,1,2.50
2,Brook Farm,1,4
3,Ames,1,1.25
4,Cole,1,3
