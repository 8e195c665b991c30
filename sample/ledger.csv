department,category,amount
Workshop,Raw materials,120000
Workshop,Utilities,30000
Workshop,Wages,410000
Workshop,Raw materials,-4500.50
Workshop,Freight,9000
Office,Utilities,8000
Office,Rent,240000
Office,Catering,12750.25
Office,Wages,655000
