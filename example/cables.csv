cable,parent,limit_w,milliohms
transformer,,120000,8
high-street,transformer,90000,25
elm-close,high-street,35000,60
farm-lane,high-street,50000,310
station-road,transformer,80000,30
