category,industry,percent,department
Raw materials,Steel,80,
Raw materials,Mining,12.5,
Utilities,Power,70,
Utilities,Services,30,
Utilities,Power,100,Workshop
Rent,Services,85,
Rent,(excluded),15,
Wages,(excluded),100,
Travel,Freight,100,
