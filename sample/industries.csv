industry,output,emissions_kg
Steel,40000000,52000000
Power,60000000,150000000
Mining,25000000,17500000
Freight,50000000,35000000
Machinery,80000000,4000000
Services,200000000,4000000
