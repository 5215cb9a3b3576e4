site,cable,watts,priority
surgery,elm-close,22000,1
flats,elm-close,7400,2
farm-shop,farm-lane,22000,2
station,station-road,50000,3
library,high-street,11000,4
