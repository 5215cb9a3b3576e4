time,high-street,elm-close,elm-close,farm-lane,station-road,station-road
2026-01-15T17:30:00Z,4100,2600,1900,9200,3100,-400
2026-01-15T17:45:00Z,5200,6400,3800,11800,2900,700
2026-01-15T18:00:00Z,6900,3100,2700,16500,7400,2200
2026-01-15T18:15:00Z,4800,2900,4100,12300,8100,5600
