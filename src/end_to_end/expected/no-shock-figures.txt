section,item,measure,before,after,percent change
Whole economy,Real GDP,level,512,512,0
Whole economy,Household consumption,level,512,512,0
Whole economy,Consumer prices,level,1,1,0
Whole economy,Jobs,level,2048,2048,0
Output,Farms,output,512,512,0
Output,Farms,price,1,1,0
Jobs,Homes,jobs,2048,2048,0
Jobs,Homes,wage,1,1,0
Jobs,Homes,real wage,1,1,0
Jobs by employer,Farms,jobs,2048,2048,0
Purchasing power,Homes,purchasing power,512,512,0
Purchasing power,Homes,income after tax,512,512,0
Purchasing power,Homes,cost of living,1,1,0
