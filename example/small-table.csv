,Farms,Hotels,Work,Homes,World
Farms,,100,,500,200
Hotels,,,,,700
Work,800,500,,,
Homes,,,1300,,
World,,100,,800,
