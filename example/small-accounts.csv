account,kind,local_or_imported,export_demand,workers
Farms,industry,,4,
Hotels,industry,1.5,2,
Work,labour,,,6500
Homes,household,2,,
World,world,,,
