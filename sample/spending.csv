department,industry,amount
Workshop,Steel,120000
Workshop,Machinery,85000
Workshop,Power,30000
Workshop,Steel,-4500.50
Office,Services,240000
Office,Power,8000
Office,Catering,12750.25
