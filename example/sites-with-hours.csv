site,cable,watts,priority,hours
surgery,elm-close,22000,1,17:30-18:00
flats,elm-close,7400,2,18:00-18:30
farm-shop,farm-lane,22000,2,
station,station-road,50000,3,
library,high-street,11000,4,17:30-17:45 18:15-18:30
