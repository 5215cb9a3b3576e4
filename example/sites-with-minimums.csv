site,cable,watts,priority,min_watts
surgery,elm-close,22000,1,
flats,elm-close,7400,2,1400
farm-shop,farm-lane,22000,2,7400
station,station-road,50000,3,50000
library,high-street,11000,4,3700
