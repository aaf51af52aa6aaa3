account,kind,between_factors,between_goods,local_or_imported,export_demand,workers
Farming,industry,0.5,0.2,1.5,5,
Manufacturing,industry,0.8,0.2,2,4,
Construction,industry,0.8,0.2,1,,
Hotels,industry,0.6,0.2,1.5,,
Transport,industry,0.7,0.2,0.5,3,
Services,industry,0.9,0.2,1.5,3,
Tourism,industry,,0.3,0.5,2,
Unskilled,labour,,,,,235000
Skilled,labour,,,,,105000
Capital,capital,,,,,
Land,capital,,,,,
Rural,household,,0.7,1.5,,
Urban poor,household,,0.7,1.5,,
Urban rich,household,,0.9,2,,
Government,government,0.3,0,0.5,,
Savings,savings,,0,0.5,,
World,world,,,,,
Duty,duty,,,,,
VAT,vat,,,,,
