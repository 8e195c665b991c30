supplier,Steel,Power,Mining,Freight,Machinery,Services
Steel,4000000,1800000,1000000,500000,20000000,
Power,6000000,3000000,3000000,1000000,3200000,6000000
Mining,8000000,12000000,1250000,,,
Freight,2400000,1800000,2000000,5000000,4000000,4000000
Machinery,1200000,3000000,2500000,4000000,9600000,2000000
Services,2000000,4200000,2000000,7500000,12000000,40000000
